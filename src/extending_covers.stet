// Takes a leave's covers along when it's extended. Each is in its substitute's row.
part of state

// This fails if a substitute isn't free on the added dates, and the change is then abandoned.
pub fn State.extend_covers(edit self, extension: Extension) {
  substitutes = @staff_of(extension.year, extension.school).filter(code => {
    @employees.read(code, row => row.schedule.assignments.any(held => extension.reaches(held)))
      else panic("the index has only employees")
  })

  for substitute in substitutes {
    _ = @employees.update(substitute, row => {
      if row.schedule.extend_covers(extension) is some(short) {
        fail refusals.substitute_over_full_time(short)
      }
    })
  }
}
