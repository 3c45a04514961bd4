// How enrollment turns into teaching posts.
import error
import ./names { Code }
import ./policy { ClassSize, Policy, PolicyPosts }

pub type Students = Int where 0 <= it <= 100_000, "must be 0 to 100000"

// Students by grade band, as a request gives them.
pub type Enrollment = Map<Code, Students> where not it.is_empty(), "needs at least one grade band"

pub data Band { name: Code, class_size: ClassSize, students: Students }
pub type Bands = List<Band> where 1 <= it.size <= policy.max_bands

// Whole teaching posts. The limit is the most that `Bands` can earn.
pub type Posts = Int where 0 <= it <= 5_000_000

// Each band that was counted is there once, with its students and the year's class size for it.
pub spec fn are_bands_of(bands: [Band], enrollment: Enrollment, terms: Policy) -> Bool {
  bands.all(
    band => enrollment.get(band.name) == band.students
      and terms.class_sizes.get(band.name) == band.class_size
  ) and every name, _ in enrollment { bands.count(band => band.name == name) == 1 }
}

pub fn bands_for(enrollment: Enrollment, terms: Policy) -> Bands {
  claim succeeds == every name, _ in enrollment { terms.class_sizes.has(name) }
  claim if succeeds { are_bands_of(result, enrollment, terms) }

  if enrollment.any((name, _) => not terms.class_sizes.has(name)) {
    fail error.bad_request("the year has no such grade band", code: "unknown_band")
  }

  terms.class_sizes.filter_map((name, class_size) => {
    Band { name, class_size, students: try enrollment.get(name) }
  })
}

// The fewest classes that seat all of the band's students.
pub fn Band.classes(self) -> Students {
  claim result * @class_size >= @students
  claim (result - 1) * @class_size < @students

  @students.ceil_div(@class_size)
}

// A post for each class, or the minimum for a small school.
pub fn earned_posts(bands: Bands, minimum: PolicyPosts) -> Posts {
  spec classes = bands.sum(band => band.classes())
  claim result >= minimum and result >= classes
  claim result == minimum or result == classes

  max(minimum, bands.sum(band => band.classes()))
}
