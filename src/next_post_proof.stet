// Why `fewest` is right. Call the students that its last class needs the price. Any class needs at
// least that many, except that a band's next class may need fewer, which is that band's saving. So
// n more classes need at least n times the price less all the savings, and `plan` needs no more.
part of next_post

// The students who would open the band's next class.
spec fn gap(band: Band) -> Int {
  claim 1 <= result <= band.class_size

  band.classes() * band.class_size + 1 - band.students
}

spec fn savings(bands: [Band], price: Int) -> Int { bands.sum(band => max(price - gap(band), 0)) }

spec fn opened_in(band: Band, joining: Int) -> Int {
  (band.students + joining).ceil_div(band.class_size) - band.classes()
}

spec fn opened(bands: [Band], joining: [Int]) -> Int {
  if bands.size == 0 or joining.size == 0 { return 0 }
  opened(bands[..bands.size - 1], joining[..joining.size - 1])
    + opened_in(bands[bands.size - 1], joining[joining.size - 1])
}

proof fn opened_are_new_classes(bands: [Band], joining: [Int]) {
  require joining.size == bands.size
  claim opened(bands, joining) == classes_with(bands, joining) - bands.sum(band => band.classes())

  if bands.size > 0 {
    opened_are_new_classes(bands[..bands.size - 1], joining[..bands.size - 1])
  }
}

proof fn band_needs_at_least(band: Band, joining: Int, price: Int) {
  require joining >= 0 and 1 <= price <= band.class_size
  claim joining >= price * opened_in(band, joining) - max(price - gap(band), 0)
}

proof fn all_need_at_least(bands: [Band], joining: [Int], price: Int) {
  require joining.size == bands.size and joining.all(count => count >= 0)
  require price >= 1 and bands.all(band => price <= band.class_size)
  claim joining.sum() >= price * opened(bands, joining) - savings(bands, price)

  if bands.size > 0 {
    last = bands.size - 1
    all_need_at_least(bands[..last], joining[..last], price)
    band_needs_at_least(bands[last], joining[last], price)
  }
}

// The fewest students who open that many classes in the band.
spec fn to_open(band: Band, classes: Int) -> Int {
  claim result >= 0 and opened_in(band, result) == max(classes, 0)

  if classes <= 0 { 0 } else { gap(band) + (classes - 1) * band.class_size }
}

// Opens each class that needs less than the price, and up to `extra` that need exactly the price.
spec fn plan(bands: [Band], price: Int, extra: Int) -> [Int] {
  claim result.size == bands.size and result.all(count => count >= 0)

  band = bands.last() else return []
  taken = at_price(band, price, extra)
  plan(bands[..bands.size - 1], price, extra - taken)
    + [to_open(band, taken + if gap(band) < price { 1 } else { 0 })]
}

spec fn at_price(band: Band, price: Int, extra: Int) -> Int {
  if band.class_size == price { extra } else if gap(band) == price { min(extra, 1) } else { 0 }
}

proof fn plan_wastes_nobody(bands: [Band], price: Int, extra: Int) {
  require extra >= 0

  spec joining = plan(bands, price, extra)
  claim joining.sum() == price * opened(bands, joining) - savings(bands, price)

  if bands.last() is some(band) {
    taken = at_price(band, price, extra)
    classes = taken + if gap(band) < price { 1 } else { 0 }
    prove to_open(band, classes) == price * classes - max(price - gap(band), 0)
    plan_wastes_nobody(bands[..bands.size - 1], price, extra - taken)
  }
}

proof fn plan_opens_enough(bands: [Band], price: Int, extra: Int) {
  require extra >= 0
  require bands.any(band => band.class_size == price)
    or extra <= bands.count(band => gap(band) == price)
  claim opened(bands, plan(bands, price, extra)) == bands.count(band => gap(band) < price) + extra

  if bands.last() is some(band) {
    plan_opens_enough(bands[..bands.size - 1], price, extra - at_price(band, price, extra))
  }
}

// A price is right if every class below it is needed, and those at it can make up the rest.
proof fn right_price_is_fewest(allowance: Allowance, needed: Int, price: Int) {
  spec bands = allowance.latest().bands
  spec extra = needed - bands.count(band => gap(band) < price)

  require needed == allowance.latest().posts + 1 - bands.sum(band => band.classes())
  require price >= 1 and bands.all(band => price <= band.class_size) and extra >= 0
  require bands.any(band => band.class_size == price)
    or extra <= bands.count(band => gap(band) == price)

  claim is_fewest(allowance, price * needed - savings(bands, price))

  // That many are enough.
  best = Arrivals { students: plan(bands, price, extra) }
  plan_wastes_nobody(bands, price, extra)
  plan_opens_enough(bands, price, extra)
  opened_are_new_classes(bands, best.students)

  // No fewer are.
  prove every new: Arrivals {
    if new.earn_a_post(allowance) { new.students.sum() >= price * needed - savings(bands, price) }
  } by {
    all_need_at_least(bands, new.students, price)
  }
}

// The first `taken` gaps are at most the price, and the rest are at least the price.
proof fn split_at_price(gaps: [Int], taken: Int, price: Int) {
  require 0 <= taken <= gaps.size
  require every at, n in gaps {
    if at < taken { n <= price } else { n >= price }
  }

  claim gaps.sum(n => max(price - n, 0)) == price * taken - gaps[..taken].sum()
  claim gaps.count(n => n < price)
    <= taken
    <= gaps.count(n => n < price) + gaps.count(n => n == price)

  if gaps.size > 0 {
    split_at_price(gaps[..gaps.size - 1], min(taken, gaps.size - 1), price)
  }
}

proof fn cheapest_are_fewest(allowance: Allowance, needed: Int, smallest: Int, nearly_open: [Int]) {
  spec bands = allowance.latest().bands
  spec taken = min(needed, nearly_open.size)

  require needed >= 1 and needed == allowance.latest().posts + 1 - bands.sum(band => band.classes())
  require bands.all(band => smallest <= band.class_size)
    and bands.any(band => band.class_size == smallest)
  require is_permutation(nearly_open, bands.map(band => gap(band)).filter(n => n <= smallest))
  require every j in 0..nearly_open.size {
    every i in 0..j { nearly_open[i] <= nearly_open[j] }
  }

  claim is_fewest(allowance, nearly_open[..taken].sum() + (needed - taken) * smallest)

  price = nearly_open.get(needed - 1) else smallest
  prove 1 <= price <= smallest
  split_at_price(nearly_open, taken, price)
  prove nearly_open.sum(n => max(price - n, 0)) == savings(bands, price)
  prove nearly_open.count(n => n < price) == bands.count(band => gap(band) < price)
  prove nearly_open.count(n => n == price) == bands.count(band => gap(band) == price)
  right_price_is_fewest(allowance, needed, price)
}
