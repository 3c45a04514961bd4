import server/scenarios
import ./district { District, add_leave, cover, figures, hire, starting, with_full_oak }

with scenarios

test "a leave and its cover change only `on_leave` and `uncovered`" {
  with_full_oak((District { pat, .. }) => {
    away = add_leave(pat, "t1")
    (is_covered, uncovered) = each((false, "1.00"), (true, "0.00"))
    if is_covered { _ = hire(pat, "s1", [cover(away, "1")]) }
    expect figures(pat, ["allowed", "assigned", "vacant", "over", "on_leave", "uncovered"]) == [
      "2027-08-16 2028-01-09 10.00 10.00 0.00 0.00 0.00 0.00",
      "2028-01-10 2028-03-31 10.00 10.00 0.00 0.00 1.00 {uncovered}",
      "2028-04-01 2028-06-09 10.00 10.00 0.00 0.00 0.00 0.00",
    ]
  })
}

test "a new stretch starts where more of a part-time leave is covered" {
  with_full_oak((District { pat, .. }) => {
    away = add_leave(pat, "t1", fte: "0.6")
    _ = hire(pat, "s1", [cover(away, "0.4")])
    _ = hire(pat, "s2", [cover(away, "0.2", starting("2028-02-01"))])
    expect figures(pat, ["on_leave", "uncovered"]) == [
      "2027-08-16 2028-01-09 0.00 0.00",
      "2028-01-10 2028-01-31 0.60 0.20",
      "2028-02-01 2028-03-31 0.60 0.00",
      "2028-04-01 2028-06-09 0.00 0.00",
    ]
  })
}
