type Near = Int where 0 <= it <= 9

test "a refusal of dates gives a reason that's true of those sent" (first: Near?, last: Near?) {
  year = Period { first: 3, last: 6 }
  _ = year.part(first.map(day => date_of(day)), last.map(day => date_of(day))) catch refusal {
    if "{refusal}".contains("before the first") {
      expect first is some(from) and last is some(to) and to < from
    } else {
      expect "{refusal}".contains("within the school year")
      expect [first, last].any(sent => sent is some(day) and not (3 <= day <= 6))
    }

    return
  }
}
