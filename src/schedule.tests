import tasks
import ./assignment { Share }
import ./period { Period }

type SmallDay = Int where 0 <= it <= 9

fn teaching(fte: Share, first: SmallDay, last: SmallDay) -> Assignment {
  Assignment {
    id: "{first}",
    year: "y",
    school: "oak",
    role: "teacher",
    fund: none,
    fte,
    period: Period { first, last },
  }
}

test "both ends of a range count" {
  var schedule = Schedule()
  expect schedule.add(teaching(0.6, 3, 5)) is none
  expect schedule.add(teaching(0.5, 5, 9)) == Shortfall { day: 5, free: 0.4 }
  expect schedule.add(teaching(0.41, 0, 3)) == Shortfall { day: 3, free: 0.4 }
  expect schedule.add(teaching(1, 6, 9)) is none
  expect schedule.add(teaching(0.4, 0, 5)) is none
}

test "a long assignment is refused for a short one inside it" {
  var schedule = Schedule()
  expect schedule.add(teaching(0.01, 4, 4)) is none
  expect schedule.add(teaching(1, 0, 9)) == Shortfall { day: 4, free: 0.99 }
  expect schedule.assignments.size == 1
}

test "a saved row is tested for full time in any order" {
  (early, late) = (teaching(0.6, 0, 5), teaching(0.5, 6, 9))
  expect is_within_full_time([])
  expect is_within_full_time([late, teaching(0.4, 0, 9), early])
  expect not is_within_full_time([teaching(0.41, 5, 5), late, early])
  expect not is_within_full_time([late, early, teaching(0.51, 6, 6)])
}

// Comparing each assignment with each of the others would take far longer than this allows.
test "a change to a century's assignments is checked without comparing every pair" {
  history = List.filled_by(100_000, n => Assignment {
    ..teaching(0.25, 0, 0),
    id: "{n}",
    year: "{n / 1_000}",
    period: Period { first: n / 4, last: n / 4 },
  })

  var changed = copy history
  canceled = changed.remove(50_000)
  expect tasks.isolated(limits: tasks.Limits { cpu: :total(2s) }, () => {
    is_within_full_time(changed)
      and assignment.difference(history, changed) == [canceled]
      and assignment.difference(changed, history).is_empty()
  })
}

test "covers at both ends of a century are removed without comparing every pair" {
  history = List.filled_by(100_000, n => Assignment { ..teaching(0.25, 0, 0), id: "{n}" })
  kept = history[1..99_999]
  expect tasks.isolated(limits: tasks.Limits { cpu: :total(2s) }, () => {
    assignment.difference(history, kept) == [history[0], history[99_999]]
      and assignment.difference(kept, history).is_empty()
  })
}
