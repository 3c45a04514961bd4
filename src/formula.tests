fn bands_of(lower: Students, upper: Students) -> Bands {
  [
    Band { name: "lower", class_size: 20, students: lower },
    Band { name: "upper", class_size: 25, students: upper },
  ]
}

test "the first student past a full class earns a post" {
  expect earned_posts(bands_of(100, 100), 3) == 9
  expect earned_posts(bands_of(101, 100), 3) == 10
  expect earned_posts(bands_of(120, 101), 3) == 11
}

test "a small school gets the minimum" {
  expect earned_posts(bands_of(0, 0), 3) == 3
  expect earned_posts(bands_of(21, 25), 3) == 3
  expect earned_posts(bands_of(21, 26), 3) == 4
}
