// How many more students would earn a school a post beyond those that it holds. A small school
// first has to outgrow its minimum, and one with protected posts has to earn those back.
part next_post_proof

import ./allowance { Allowance }
import ./formula { Band, Bands, Students }

fn classes_needed(allowance: Allowance) -> Int {
  claim result >= 1

  latest = allowance.latest()
  latest.posts + 1 - latest.bands.sum(band => band.classes())
}

// The fewest students who would open `classes` more classes in the band.
fn students_to_open(band: Band, classes: Int) -> Int {
  (band.classes() + classes - 1) * band.class_size + 1 - band.students
}

// The number, if they all joined the latest count's band at `at`.
pub fn in_band(allowance: Allowance, at: Size) -> Int {
  require at < allowance.latest().bands.size
  spec latest = allowance.latest()
  spec band = latest.bands[at]
  claim every students: Students {
    grown = latest.bands.with_item_at(at, Band { ..band, students })
    (allowance.posts_for(grown) > latest.posts) == (students >= band.students + result)
  }

  // The same, where the number would take the band past the most students that it may have.
  spec others = latest.bands.sum(other => other.classes()) - band.classes()
  claim every joining: Size {
    (others + (band.students + joining).ceil_div(band.class_size) > latest.posts)
      == (joining >= result)
  }

  students_to_open(allowance.latest().bands[at], classes_needed(allowance))
}

// How many new students join each band.
pub spec data Arrivals { students: List<Int> }

spec fn classes_with(bands: [Band], joining: [Int]) -> Int {
  range_list(0, bands.size)
    .sum(at => (bands[at].students + (joining.get(at) else 0)).ceil_div(bands[at].class_size))
}

spec fn Arrivals.earn_a_post(self, allowance: Allowance) -> Bool {
  latest = allowance.latest()
  @students.size == latest.bands.size
    and @students.all(count => count >= 0)
    and classes_with(latest.bands, @students) > latest.posts
}

// `earn_a_post` counts classes, and this shows that a recount would agree with it.
pub proof fn more_classes_earn_a_post(allowance: Allowance, bands: Bands) {
  spec held = allowance.latest().posts
  claim (allowance.posts_for(bands) > held)
    == (bands.sum(band => band.students.ceil_div(band.class_size)) > held)
}

// That many new students can earn a post, and no fewer can, whichever bands they join.
pub spec fn is_fewest(allowance: Allowance, number: Int) -> Bool {
  (any new: Arrivals { new.earn_a_post(allowance) and new.students.sum() == number })
    and every new: Arrivals {
      if new.earn_a_post(allowance) { new.students.sum() >= number }
    }
}

// The number, if they could join any bands. Each band's next class may need only a few students,
// and every class after that needs at least the smallest class size.
pub fn fewest(allowance: Allowance) -> Int {
  claim is_fewest(allowance, result)

  (bands, needed) = (allowance.latest().bands, classes_needed(allowance))
  smallest = bands.map(band => band.class_size).min() else panic("a count has a band")
  nearly_open = bands.map(band => students_to_open(band, 1)).filter(n => n <= smallest).sorted()
  cheapest = nearly_open.first_items(needed)
  proof cheapest_are_fewest(allowance, needed, smallest, nearly_open)
  cheapest.sum() + (needed - cheapest.size) * smallest
}
