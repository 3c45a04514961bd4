// The teaching posts that a school has turned into aide time.
//
// Only the teaching time that's given up is stored, and aide time is always worked out from that.
// So converting back undoes a conversion exactly, and no rounding can build up.
import ./assignment { Fte }
import ./names { Code }
import ./period { Day, Period }
import ./policy { Ratio }

// Teaching time. The limit is the most posts that a school can hold.
pub type Converted = Fte where 0 <= it <= 5_000_000

pub data Conversions { by_role: Map<Code, Map<Day, Converted>> = Map() }

pub fn Conversions.on(self, role: Code, day: Day) -> Converted {
  @by_role.get(role)?.get(day) else 0
}

pub fn Conversions.is_empty(self) -> Bool {
  @by_role.all((_, days) => days.all((_, converted) => converted == 0))
}

// Adds `change`, which is negative to convert back, to each of the dates.
pub fn Conversions.shift(edit self, role: Code, dates: Period, change: Fte) {
  claim every other: Code, day: Day {
    is_changed = other == role and dates.first <= day <= dates.last
    @on(other, day) == (old self).on(other, day) + if is_changed { change } else { 0 }
  }

  edit days = @by_role.get_or_insert(role, Map())
  for day in dates.first..=dates.last { days[day] = (days.get(day) else 0) + change }
}

// The aide time that this teaching time buys, rounded down to a hundredth.
pub fn aide_time(converted: Converted, ratio: Ratio) -> Fte {
  claim result.units * 100 <= converted.units * ratio.units < (result.units + 1) * 100

  Fte.units(converted.units * ratio.units / 100)
}

// The least teaching time that buys this aide time.
pub fn cost_of(aides: Fte, ratio: Ratio) -> Fte {
  Fte.units((aides.units * 100).ceil_div(ratio.units))
}
