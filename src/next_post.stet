// How many more students would earn a school a post beyond those that it holds. A small school
// first has to outgrow its minimum, and one with protected posts has to earn those back.
import ./allowance { Allowance }
import ./formula { Band, Students }

fn classes_needed(allowance: Allowance) -> Int {
  claim result >= 1

  latest = allowance.latest()
  latest.posts + 1 - latest.bands.sum(band => band.classes())
}

// The fewest students who would open `classes` more classes in the band.
fn students_to_open(band: Band, classes: Int) -> Int {
  (band.classes() + classes - 1) * band.class_size + 1 - band.students
}

// The number, if they all joined the latest count's band at `at`.
pub fn in_band(allowance: Allowance, at: Size) -> Int {
  require at < allowance.latest().bands.size
  spec latest = allowance.latest()
  spec band = latest.bands[at]
  claim every students: Students {
    grown = latest.bands.with_item_at(at, Band { ..band, students })
    (allowance.posts_for(grown) > latest.posts) == (students >= band.students + result)
  }

  students_to_open(allowance.latest().bands[at], classes_needed(allowance))
}

// The number, if they could join any bands. Each band's next class may need only a few students,
// and every class after that needs at least the smallest class size.
pub fn fewest(allowance: Allowance) -> Int {
  (bands, needed) = (allowance.latest().bands, classes_needed(allowance))
  smallest = bands.map(band => band.class_size).min() else panic("a count has a band")
  nearly_open = bands.map(band => students_to_open(band, 1)).filter(n => n <= smallest).sorted()
  cheapest = nearly_open.first_items(needed)
  cheapest.sum() + (needed - cheapest.size) * smallest
}
