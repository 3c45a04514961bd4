// The rules that every change to the stored data has to pass, whichever route makes it. Routes
// refuse a bad request themselves, so a change that breaks one of these is a bug, and gets 500.
//
// Most rules are both checked as a change is saved and proved of every route, in one of two ways:
// - `keeps_rule` is for a check that says the rule plainly. The `proved require` on its result has
//   that same check proved.
// - `guard_rule` only checks. It's for a check that uses the routes' own helpers, where one slip
//   would get past both. The `proved require` after it says the rule again, without those helpers.
//
// `skips_proof` marks a change that's left out of the proofs, as in a test that breaks a rule on
// purpose. package.stet lets no route set it. `keeps_rule` allows for it, and any other
// `proved require` needs the `if`.
part of state

pub State is saved_state.Stored {
  keeps_members = true

  fn rules(before: State, after: State, edit tx: Tx) {
    schools_stay(before, after, edit tx)
    policies_stay(before, after, edit tx)
    recounts_stay(before, after, edit tx)
    remaining_counts_fit(before, after, edit tx)
    hires_fit(before, after, edit tx)
    conversions_and_grants_fit(before, after, edit tx)
    covers_fit(before, after, edit tx)
    roles_are_eligible(before, after, edit tx)
    principals_keep_to_their_schools(before, after, edit tx)

    // These two are only proved. Keep at least one `proved require` here, because that's what has
    // the prover pass those in the functions above on to the routes.
    if not tx.skips_proof {
      proved require if years_are_apart(before) { years_are_apart(after) }
      proved require if allowances_follow_policy(before) { allowances_follow_policy(after) }
    }
  }
}

// Otherwise a school could have two allowances for one date.
spec fn years_are_apart(state: State) -> Bool {
  every one: Code, other: Code {
    if one != other and state.years.row(one) is some(a) and state.years.row(other) is some(b) {
      a.period.last < b.period.first or b.period.last < a.period.first
    }
  }
}

// An Allowance has its own copies of the limit and the minimum, which have to be the district's.
spec fn allowances_follow_policy(state: State) -> Bool {
  every year: Code, school: Code {
    if state.allotments.row((year, school))?.allowance is some(given) {
      state.years.row(year) is some(terms)
        and given.protected_limit == terms.protected_limit
        and given.minimum_posts == terms.minimum_posts
    }
  }
}

// The rules show that every change keeps these true.
pub proof fn new_district_is_valid() {
  claim funds_pay_only_listed_roles(State {}) and allowances_follow_policy(State {})
  claim years_are_apart(State {}) and covers_stay_within(State {})
}

// This one is only checked.
fn schools_stay(before: State, after: State, edit tx: Tx) {
  holds = after.schools.all_changes(before.schools, (_, _, now) => now is not none)
  tx.guard_rule("a school is never removed", holds)
}

fn policies_stay(before: State, after: State, edit tx: Tx) {
  holds =
    after.years.all_changes(before.years, (year, _, _) => after.allotments.count_under(year) == 0)
  kept = tx.keeps_rule("a year's policy is fixed while a school has an allotment", holds)
  proved require kept
}

// An Allowance limits its own cuts, so what's left is to keep its recounts.
fn recounts_stay(before: State, after: State, edit tx: Tx) {
  holds = after.allotments.all_changes(before.allotments, ((year, school), was, now) => {
    earlier = was?.allowance else return true
    later = now?.allowance else return is_unused(before, year, school)
    continues(earlier, later)
      or is_withdrawal(earlier, later)
      or not (earlier.has_recount() or later.has_recount())
  })

  kept = tx.keeps_rule(
    "an allowance in use is kept, and only a recount or its withdrawal changes a recounted one",
    holds,
  )
  proved require kept
}

fn is_unused(state: State, year: Code, school: Code) -> Bool {
  state.staffing(year, school).is_unused() catch _ { false }
}

fn continues(earlier: Allowance, later: Allowance) -> Bool {
  later.protected_limit == earlier.protected_limit
    and later.counts.first_items(earlier.counts.size) == earlier.counts
}

fn is_withdrawal(earlier: Allowance, later: Allowance) -> Bool {
  later.counts.size == earlier.counts.size - 1 and continues(later, earlier)
}

fn remaining_counts_fit(before: State, after: State, edit tx: Tx) {
  holds = after.allotments.all_changes(before.allotments, ((year, school), was, now) => {
    earlier = was?.allowance else return true
    later = now?.allowance else return true
    continues(earlier, later) or is_within_counts(after, year, school)
  })

  tx.guard_rule("no count is withdrawn or replaced while its posts are in use", holds)
  if not tx.skips_proof {
    proved require remaining_counts_suffice(before, after)
  }
}

fn is_within_counts(state: State, year: Code, school: Code) -> Bool {
  (state.staffing(year, school).first_day_beyond_counts() is none) catch _ { false }
}

fn hires_fit(before: State, after: State, edit tx: Tx) {
  holds = after.employees.all_changes(before.employees, (_, was, now) => {
    all_fit(after, added(was, now).filter(new => new.covers is none and not was_held(was, new)))
  })

  tx.guard_rule("no hire takes a school over its allowance", holds)
  if not tx.skips_proof {
    proved require hires_stay_within(before, after)
    proved require new_aides_are_backed(before, after)
  }
}

fn all_fit(state: State, hires: [Assignment]) -> Bool {
  hires.group_by(new => (new.year, new.school)).all(((year, school), at_school) => {
    staffing = state.staffing(year, school) catch _ { return false }
    at_school.all(new => {
      staffing.shortfall(new.pool(), new.period, 0) is none
        and (new.pool() is not :aide(_) or staffing.shortfall(:teaching, new.period, 0) is none)
    })
  })
}

fn conversions_and_grants_fit(before: State, after: State, edit tx: Tx) {
  holds = after.allotments.all_changes(before.allotments, ((year, school), was, now) => {
    changed = now else return true  // One that's withdrawn is unused, by `recounts_stay`.

    // Other rules judge the counts, and a recount or its withdrawal may cut posts that are filled.
    // So the rest of the change is judged with the new counts.
    recounted = Allotment {
      allowance: changed.allowance,
      grants: was?.grants else Map(),
      conversions: was?.conversions else Conversions {},
    }

    changed == recounted or loses_only_vacant_time(recounted, after, year, school)
  })

  tx.guard_rule("no conversion or grant takes a school over its allowance", holds)
  if not tx.skips_proof {
    proved require only_recounts_cut_staff(before, after)
  }
}

fn loses_only_vacant_time(earlier: Allotment, after: State, year: Code, school: Code) -> Bool {
  now = after.staffing(year, school) catch _ { return false }
  was = Staffing { terms: now.terms, allotment: earlier, assignments: [] }

  var pools = Set.of(now.assignments.map(held => held.pool()))
  pools.add(:teaching)
  pools.all(pool => {
    paid = now.paid_from(pool)
    for day in now.terms.period.first..=now.terms.period.last {
      allowed = now.allowed_on(pool, day)
      if allowed < was.allowed_on(pool, day) and allowed < load_on(paid, day) { return false }
    }

    true
  })
}

fn covers_fit(before: State, after: State, edit tx: Tx) {
  // An extension changes many substitutes' rows, and their school is checked just once.
  var to_check = List<Assignment>()
  _ = after.employees.all_changes(before.employees, (_, was, now) => {
    hired = added(was, now).filter(new => new.covers is not none and not was_held(was, new))
    lost = removed(was, now).filter(earlier => not keeps_leaves(now, earlier))
    to_check.append(hired + lost)
    true
  })

  tx.guard_rule("a leave's covers stay within it", all_covers_fit(after, to_check))
  if not tx.skips_proof {
    proved require if covers_stay_within(before) { covers_stay_within(after) }
  }
}

// Whether the employee still has all of this assignment's leaves, from the same post.
fn keeps_leaves(now: Employee?, earlier: Assignment) -> Bool {
  earlier.leaves.is_empty() or assignments_of(now).any(later => {
    later.is_version_of(earlier) and earlier.leaves.all(away => later.leaves.has(away))
  })
}

// Checks each school that has one of the `changed` assignments.
fn all_covers_fit(state: State, changed: [Assignment]) -> Bool {
  Set.of(changed.map(held => (held.year, held.school))).all(((year, school)) => {
    covers.are_within_leaves(state.roster(year, school).map(((_, held)) => held))
  })
}

// Either an assignment or its fund may change, so this takes two checks.
fn roles_are_eligible(before: State, after: State, edit tx: Tx) {
  hires_are_eligible = after.employees.all_changes(before.employees, (_, was, now) => {
    added(was, now).all(held => after.is_eligible(held) or was_held(was, held))
  })

  kept = tx.keeps_rule(
    "nobody is assigned to funds that their role isn't eligible for",
    hires_are_eligible,
  )
  proved require kept

  funds_keep_roles = after.funds.all_changes(before.funds, ((year, fund), was, now) => {
    dropped_roles(was, now).all(role => not after.pays_for(year, fund, role))
  })

  tx.guard_rule("a role stays eligible for the fund that pays it", funds_keep_roles)
  if not tx.skips_proof {
    proved require if funds_pay_only_listed_roles(before) { funds_pay_only_listed_roles(after) }
  }
}

spec fn funds_pay_only_listed_roles(state: State) -> Bool {
  every code: Code {
    if state.employees.row(code) is some(employee) {
      every held in employee.schedule.assignments {
        if held.fund is some(fund) {
          state.funds.row((held.year, fund)) is some(row) and row.eligible_roles.has(held.role)
        }
      }
    }
  }
}

fn principals_keep_to_their_schools(before: State, after: State, edit tx: Tx) {
  writer = access.writer_for(tx)
  if not writer.is_office() {
    holds = is_own_staffing(before, after, writer)
    kept = tx.keeps_rule("a principal changes only their own schools' staffing", holds)
    proved require kept
  }
}

fn is_own_staffing(before: State, after: State, writer: Viewer) -> Bool {
  // A new table has to be listed here, so say below whether a principal may change it.
  State { schools, years, funds, allotments, employees, admins_removed, invitations } = after
  schools.all_changes(before.schools, (_, _, _) => false)
    and years.all_changes(before.years, (_, _, _) => false)
    and funds.all_changes(before.funds, (_, _, _) => false)
    and admins_removed == before.admins_removed
    and invitations.all_changes(before.invitations, (_, _, _) => false)
    and allotments.all_changes(before.allotments, ((_, school), was, now) => {
      writer.manages_code(before, school)
        and was?.allowance == now?.allowance
        and was?.grants == now?.grants
    })
    and employees.all_changes(before.employees, (_, was, now) => {
      changed = added(was, now) + removed(was, now)
      was?.name == now?.name and changed.all(held => writer.manages_code(before, held.school))
    })
}

fn assignments_of(employee: Employee?) -> [Assignment] {
  if employee is some(row) { row.schedule.assignments } else { [] }
}

// The assignments that `now` has and `was` doesn't. One that has changed is both added and
// removed.
fn added(was: Employee?, now: Employee?) -> List<Assignment> {
  assignment.difference(assignments_of(now), assignments_of(was))
}

fn removed(was: Employee?, now: Employee?) -> List<Assignment> {
  assignment.difference(assignments_of(was), assignments_of(now))
}

// Whether the employee already had this assignment, for these dates or more, whatever its leaves.
fn was_held(was: Employee?, held: Assignment) -> Bool {
  assignments_of(was)
    .any(earlier => earlier.period.contains(held.period) and held.is_version_of(earlier))
}
