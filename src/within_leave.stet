// Keeps covers within their leaves. A leave is in its employee's row, and each cover in its
// substitute's, so a change that shortens a leave has to end its covers too.
part of state

pub fn State.end_covers(edit self, ending: Ending) {
  // Most assignments have no leaves, and ending one needn't gather its school's staff.
  if ending.leaves.is_empty() { return }

  for substitute in @substitutes_for(ending) {
    _ = @employees.update(substitute, row => row.schedule.end_covers(ending))
  }
}

fn State.substitutes_for(self, ending: Ending) -> List<Code> {
  var found = Set<Code>()
  for (employee, held) in @roster(ending.year, ending.school) {
    if ending.reaches(held) { found.add(employee) }
  }

  found.keys()
}
