// Finds a school's assignments for a year in an employee's history, without searching the rest.
import ./assignment { Assignment }
import ./names { Code }

// Positions in a list of assignments, in order, by year and school.
pub type Places = Map<(Code, Code), List<Size>>

pub spec fn are_right(places: Places, all: [Assignment]) -> Bool {
  every key: (Code, Code) { (places.get(key) else []) == positions(all, key) }
}

pub spec fn positions(all: [Assignment], key: (Code, Code)) -> [Int] {
  claim every at in result { 0 <= at < all.size }
  claim result.map(at => all[at]) == all.filter(held => held.year == key.0 and held.school == key.1)

  last = all.last() else return []
  earlier = positions(all[..all.size - 1], key)
  if (last.year, last.school) == key { earlier + [all.size - 1] } else { earlier }
}

pub fn of(all: [Assignment]) -> Places {
  claim are_right(result, all)

  var places = Places()
  for at, held in all {
    invariant are_right(places, all[..at])

    places.get_or_insert((held.year, held.school), []).push(at)
  }

  places
}

// Changing an assignment's dates or leaves moves nothing.
pub proof fn stay_put(was: [Assignment], now: [Assignment]) {
  require now.size == was.size
  require every at, held in now { held.year == was[at].year and held.school == was[at].school }
  claim every key: (Code, Code) { positions(now, key) == positions(was, key) }

  if now.size > 0 { stay_put(was[..was.size - 1], now[..now.size - 1]) }
}
