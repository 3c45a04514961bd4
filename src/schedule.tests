import ./assignment { Share }
import ./period { Period }

type SmallDay = Int where 0 <= it <= 9

fn teaching(fte: Share, first: SmallDay, last: SmallDay) -> Assignment {
  Assignment {
    id: "{first}",
    year: "y",
    school: "oak",
    role: "teacher",
    fund: none,
    fte,
    period: Period { first, last },
  }
}

test "both ends of a range count" {
  var schedule = Schedule()
  expect schedule.add(teaching(0.6, 3, 5)) is none
  expect schedule.add(teaching(0.5, 5, 9)) == Shortfall { day: 5, free: 0.4 }
  expect schedule.add(teaching(0.41, 0, 3)) == Shortfall { day: 3, free: 0.4 }
  expect schedule.add(teaching(1, 6, 9)) is none
  expect schedule.add(teaching(0.4, 0, 5)) is none
}

test "a long assignment is refused for a short one inside it" {
  var schedule = Schedule()
  expect schedule.add(teaching(0.01, 4, 4)) is none
  expect schedule.add(teaching(1, 0, 9)) == Shortfall { day: 4, free: 0.99 }
  expect schedule.assignments.size == 1
}
