// What it means for a change to stay within the allowances. None of this runs: safeguards.stet has
// it proved of every route. It mustn't call `roster`, `pool` or `allowed_on`, which the routes use,
// or one slip would change both.
part of state

// The hundredths of a post that the slot may pay for.
pub spec fn State.room(self, slot: Slot) -> Int {
  terms = @years.row(slot.year) else return 0
  given = @allotments.row((slot.year, slot.school)) else return 0
  if slot.day < terms.period.first or slot.day > terms.period.last { return 0 }
  given.room(terms, slot.pool, slot.day)
}

pub spec fn State.is_in_its_year(self, held: Assignment) -> Bool {
  year = @years.row(held.year)?.period else return false
  year.first <= held.period.first and held.period.last <= year.last
}

pub spec fn State.has_room_for(self, parts: [Assignment]) -> Bool {
  every slot: Slot {
    slot.taken_by(parts) == 0 or @filled(slot) + slot.taken_by(parts) <= @room(slot)
  }
}

pub spec fn State.has_posts_for_aides(self, parts: [Assignment]) -> Bool {
  every slot: Slot { slot.taken_by(parts) == 0 or @is_backed(slot) }
}

// Aide time is bought with teaching posts, and keeps its room when a recount cuts those.
spec fn State.is_backed(self, slot: Slot) -> Bool {
  teaching = Slot { ..slot, pool: :teaching }
  slot.pool is not :aide(_) or @filled(teaching) <= @room(teaching)
}

// Wherever more is assigned than before, all that's assigned is within the allowance.
spec fn hires_stay_within(before: State, after: State) -> Bool {
  every slot: Slot {
    after.filled(slot) <= before.filled(slot) or after.filled(slot) <= after.room(slot)
  }
}

// No aide is hired with a post that a recount has taken away.
spec fn new_aides_are_backed(before: State, after: State) -> Bool {
  every slot: Slot {
    after.filled(slot) <= before.filled(slot) or after.is_backed(slot)
  }
}

// Wherever a pool has lost room, other than by a recount or its withdrawal, it still pays for all
// that's assigned.
spec fn only_recounts_cut_staff(before: State, after: State) -> Bool {
  every slot: Slot {
    after.room(slot) >= before.room(slot) - cut_by_recount(before, after, slot)
      or after.filled(slot) <= after.room(slot)
  }
}

spec fn cut_by_recount(before: State, after: State, slot: Slot) -> Int {
  was = before.allotments.row((slot.year, slot.school))?.allowance else return 0
  now = after.allotments.row((slot.year, slot.school))?.allowance else return 0
  if slot.pool is not :teaching or now.counts.size == was.counts.size { return 0 }
  max(was.posts_on(slot.day) - now.posts_on(slot.day), 0) * 100
}

// A school whose recount is withdrawn, or whose projection is replaced, uses on each date no more
// posts than one of the counts that it's left with gave.
spec fn remaining_counts_suffice(before: State, after: State) -> Bool {
  every year: Code, school: Code, day: Day {
    if before.allotments.row((year, school)) is some(was)
        and after.allotments.row((year, school)) is some(now)
        and (now.allowance.counts.size < was.allowance.counts.size
          or now.allowance.counts[0] != was.allowance.counts[0])
        and after.years.row(year) is some(terms)
        and terms.period.first <= day <= terms.period.last {
      teachers = after.filled(Slot { year, school, pool: :teaching, day })
      any count in now.allowance.counts {
        teachers + now.converted(terms, day) <= count.posts * 100
      }
    }
  }
}
