// Compares the server with a plain model of SPEC.md and NOTES.md, which calls none of its code.
// Amounts are in hundredths of a post, and the five days are October 1 to 5.
import json
import server/scenarios { Reply, TestClient }
import ./assignment_replies { AssignmentsReply }
import ./district {
  District, convert, cover, dates, end, hire, leave_form, oak, part, project, recount,
  with_district,
}

type Day = Int where 1 <= it <= 5
type Worker = Int where 1 <= it <= 6
type Substitute = Int where 1 <= it <= 8
type Lower = Int where 0 <= it <= 100

// From the latest recount, so only 0 can be withdrawn.
type PlacesBack = Int where -1 <= it <= 1

table Portion | units: Int | text: Str {
  whole       | 100        | "1"
  most        | 67         | "0.67"
  half        | 50         | "0.5"
  third       | 33         | "0.33"
}

// `pool` is where the balance shows it. Elm's teachers only matter for full time.
table Job | school: Str | role: Str | pool: Str {
  teacher | "oak"       | "teacher" | "teaching"
  aide    | "oak"       | "aide"    | "aides.aide"
  tutor   | "oak"       | "tutor"   | "aides.tutor"
  coach   | "oak"       | "coach"   | "funds.title-1"
  at_elm  | "elm"       | "teacher" | "teaching"
}

type Step =
  | hire(Worker, Job, Portion, Day, Day)
  | end(u8, Day)
  | cancel(u8)
  | convert(is_tutor: Bool, is_back: Bool, portion: Portion, a: Day, b: Day)
  | recount(Day, Lower)
  | withdraw(places_back: PlacesBack)
  | project(withdraws_first: Bool, lower: Lower)
  | leave(u8, Portion, Day, Day)
  | cover(u8, Substitute, Portion, Day?, Day?)
  | end_leave(u8, Day)
  | extend_leave(u8, Day)
  | cancel_leave(u8)

data Held {
  id: Text,
  worker: Substitute,
  job: Job,
  units: Int,
  first: Day,
  last: Day,
  covers: Text? = none,
}

// `held` is the id of its assignment.
data Away { id: Text, held: Text, units: Int, first: Day, last: Day }

data Count { from: Day, posts: Int }

// The arrays are by day. Oak starts with 5 posts, of which 3 are filled.
data Model {
  held: List<Held> = [],
  leaves: List<Away> = [],
  counts: List<Count> = [Count { from: 1, posts: 500 }],
  to_aide: [Int; 6] = [0; 6],
  to_tutor: [Int; 6] = [0; 6],
}

fn Model.posts(self, day: Int) -> Int {
  @counts.last_where(count => count.from <= day)?.posts else panic("the projection is from day 1")
}

fn Model.most_posts(self) -> Int {
  @counts.map(count => count.posts).max() else panic("the projection stays")
}

fn Model.load(self, day: Int, counts: fn(Held) -> Bool) -> Int {
  @held.filter(held => counts(held) and held.first <= day <= held.last).sum(held => held.units)
}

fn Model.free(self, job: Job, day: Int) -> Int {
  allowed = match job {
    :teacher => @posts(day) - @to_aide[day] - @to_tutor[day]
    :aide => (@to_aide[day] * 250).floor_div(100)
    :tutor => (@to_tutor[day] * 133).floor_div(100)
    :coach => 150
    :at_elm => 300
  }

  allowed - @load(day, held => held.job == job and held.covers is none)
}

fn date(day: Day) -> Text { "2027-10-0{day}" }

fn Job.part(self, fte: Str, first: Day, last: Day, covers: Text? = none) -> Text {
  fund: Text? = if self is :coach { "title-1" } else { none }
  part(@school, @role, fte, dates(date(first), date(last)), fund, covers)
}

fn Model.hire(edit self, office: TestClient, take new: Held) {
  fits = every day in new.first..=new.last {
    @load(day, held => held.worker == new.worker) + new.units <= 100
      and @free(new.job, day) >= new.units
      and (new.job is not :aide | :tutor or @free(:teacher, day) >= 0)
  }

  fte = "{new.units / 100}.{(new.units % 100).zero_pad(2)}"
  reply = hire(office, "e{new.worker}", [new.job.part(fte, new.first, new.last)])
  expect reply.status() == if fits { 201 } else { 409 }
  if fits {
    @held.push(Held { ..new, id: reply.text_at("assignments.0.id") })
  }
}

fn Model.end(edit self, office: TestClient, at: Int, day: Day) {
  edit held = @held[at]
  form = json.object().put("last_day", date(day)).finish()
  reply = office.post("/employees/e{held.worker}/assignments/{held.id}/end", form)
  expect reply.status() == if held.first <= day <= held.last { 200 } else { 400 }
  if held.first <= day { held.last = min(held.last, day) }
}

fn Model.cancel(edit self, office: TestClient, at: Int) {
  held = @held.remove(at)
  expect office.delete("/employees/e{held.worker}/assignments/{held.id}").status() == 204
}

fn Model.convert(
  edit self,
  office: TestClient,
  job: Job,
  is_back: Bool,
  portion: Portion,
  first: Day,
  last: Day,
) {
  var next = copy self
  edit converted = if job is :tutor { next.to_tutor } else { next.to_aide }
  for day in first..=last {
    converted[day] += if is_back { -portion.units } else { portion.units }
  }

  fits = every day in first..=last {
    next.free(if is_back { job } else { :teacher }, day) >= 0
  }

  direction = if is_back { "to_teaching" } else { "to_aide" }
  reply = convert(office, direction, job.role, portion.text, dates(date(first), date(last)))
  expect reply.status() == if fits { 200 } else { 409 }
  if fits { self = next }
}

// The upper band always has two classes.
fn earned(lower: Lower) -> Int { max((lower + 19) / 20 + 2, 3) * 100 }

fn Model.recount(edit self, office: TestClient, from: Day, lower: Lower) {
  reply = recount(office, date(from), lower)
  fits = @counts.all(count => count.from <= from) and @counts.size < 100
  expect reply.status() == if fits { 201 } else { 409 }
  if not fits { return }

  posts = max(earned(lower), @most_posts() - 100)
  @counts.push(Count { from, posts })
}

fn Model.withdraw(edit self, office: TestClient, number: Int) {
  reply = office.delete("{oak}/recounts/{number}")
  if number < 1 or number >= @counts.size {
    expect reply.status() == 404
    return
  }

  if number < @counts.size - 1 {
    expect reply.text_at("error") == "not_latest"
    return
  }

  var next = copy self
  _ = next.counts.pop()
  for day in 1..=5 {
    used = @load(day, held => held.job is :teacher and held.covers is none)
      + @to_aide[day]
      + @to_tutor[day]
    if used > next.most_posts() {
      expect reply.text_at("error") == "recount_in_use"
      expect reply.text_at("message").contains(date(day))
      return
    }
  }

  expect reply.status() == 200 and reply.int_at("posts") * 100 == next.posts(5)
  self = next
}

fn Model.project(edit self, office: TestClient, lower: Lower) {
  reply = project(office, lower, 50)
  if @counts.size > 1 {
    expect district.refusal(reply) == "409 allotment_in_use"
    return
  }

  var next = copy self
  next.counts = [Count { from: 1, posts: earned(lower) }]
  for day in 1..=5 {
    if next.free(:teacher, day) < 0 {
      expect district.refusal(reply) == "409 allotment_in_use"
      expect reply.text_at("message").contains(date(day))
      return
    }
  }

  expect reply.status() == 200 and reply.int_at("counts.0.posts") * 100 == earned(lower)
  self = next
}

fn Model.holder(self, away: Away) -> Held {
  @held.first_where(held => held.id == away.held) else panic("`settle` removes such a leave")
}

fn leaves_path(held: Held) -> Text { "/employees/e{held.worker}/assignments/{held.id}/leaves" }

fn outcome(reply: Reply) -> Text {
  if reply.status() == 201 { "added" } else { reply.text_at("error") }
}

fn Model.leave(edit self, office: TestClient, held: Held, portion: Portion, first: Day, last: Day) {
  expected = if held.covers is not none {
    "is_cover"
  } else if first < held.first or last > held.last {
    "bad_dates"
  } else if portion.units > held.units {
    "over_assignment"
  } else if @leaves.any(
    away => away.held == held.id and max(away.first, first) <= min(away.last, last)
  ) {
    "leave_overlaps"
  } else {
    "added"
  }

  reply = office.post(leaves_path(held), leave_form(dates(date(first), date(last)), portion.text))
  expect outcome(reply) == expected
  if expected == "added" {
    @leaves.push(Away { id: reply.text_at("id"), held: held.id, units: portion.units, first, last })
  }
}

fn Model.cover(
  edit self,
  office: TestClient,
  away: Away,
  worker: Substitute,
  portion: Portion,
  from: Day?,
  to: Day?,
) {
  (holder, first, last) = (@holder(away), from else away.first, to else away.last)
  expected = if not (away.first <= first <= last <= away.last) {
    "bad_dates"
  } else if worker == holder.worker {
    "wrong_cover"
  } else if @most_load(first, last, held => held.covers == away.id) + portion.units > away.units {
    "over_leave"
  } else if @most_load(first, last, held => held.worker == worker) + portion.units > 100 {
    "over_full_time"
  } else {
    "added"
  }

  job = holder.job
  reply = hire(office, "e{worker}", [job.part(portion.text, first, last, away.id)])
  expect outcome(reply) == expected
  if expected == "added" {
    id = reply.text_at("assignments.0.id")
    @held.push(Held { id, worker, job, units: portion.units, first, last, covers: away.id })
  }
}

fn Model.most_load(self, first: Day, last: Day, counts: fn(Held) -> Bool) -> Int {
  var most = 0
  for day in first..=last { most = max(most, @load(day, counts)) }
  most
}

fn Model.end_leave(edit self, office: TestClient, at: Int, day: Day) {
  away = @leaves[at]
  form = json.object().put("last_day", date(day)).finish()
  reply = office.post("{leaves_path(@holder(away))}/{away.id}/end", form)
  fits = away.first <= day <= away.last
  expect reply.status() == if fits { 200 } else { 400 }
  if fits { @leaves[at].last = day }
}

fn Model.extend_leave(edit self, office: TestClient, at: Int, day: Day) {
  away = @leaves[at]
  var next = copy self
  next.leaves[at].last = day
  for edit held in next.held {
    if held.covers == away.id and held.last == away.last { held.last = day }
  }

  others = @leaves.filter(other => other.held == away.held and other.id != away.id)
  expected = if day < away.last or day > @holder(away).last {
    "bad_dates"
  } else if others.any(other => max(other.first, away.first) <= min(other.last, day)) {
    "leave_overlaps"
  } else if next.held.any(one => next.most_load(1, 5, held => held.worker == one.worker) > 100) {
    "over_full_time"
  } else {
    "extended"
  }

  form = json.object().put("last_day", date(day)).finish()
  reply = office.post("{leaves_path(@holder(away))}/{away.id}/extend", form)
  expect expected == if reply.status() == 200 { "extended" } else { reply.text_at("error") }
  if expected == "extended" { self = copy next }
  if expected == "over_full_time" { expect reply.text_at("message") == @first_busy(next) }
}

// What a refusal should say of the first date and worker that `extended` has over full time.
fn Model.first_busy(self, extended: Model) -> Text {
  for day in 1..=5 {
    for worker in 1..=8 {
      if extended.load(day, held => held.worker == worker) > 100 {
        free = 100 - @load(day, held => held.worker == worker)
        return "the substitute e{worker} has only 0.{free.zero_pad(2)} free on {date(day)}"
      }
    }
  }

  panic("someone is over full time")
}

fn Model.cancel_leave(edit self, office: TestClient, at: Int) {
  away = @leaves.remove(at)
  expect office.delete("{leaves_path(@holder(away))}/{away.id}").status() == 204
}

// After each step, no leave outlasts its assignment, and no cover its leave.
fn Model.settle(edit self) {
  @leaves = @leaves.filter_map(away => {
    held = try @held.first_where(held => held.id == away.held and away.first <= held.last)
    Away { ..away, last: min(away.last, held.last) }
  })

  @held = @held.filter_map(held => {
    id = held.covers else return held
    away = try @leaves.first_where(away => away.id == id and held.first <= away.last)
    Held { ..held, last: min(away.last, held.last) }
  })
}

fn Model.compare_assignments(self, office: TestClient, worker: Substitute) {
  listed = json.decode<AssignmentsReply>(office.get("/employees/e{worker}/assignments").body)
  own = @held.filter(held => held.worker == worker)
  expect listed.assignments.map(shown => (shown.id, shown.covers, "{shown.last_day}"))
    == own.map(held => (held.id, held.covers, date(held.last)))
  for at, held in own {
    leaves = @leaves.filter(away => away.held == held.id).sorted_by(away => away.first)
    expect listed.assignments[at].leaves.map(shown => (shown.id, "{shown.last_day}"))
      == leaves.map(away => (away.id, date(away.last)))
  }
}

fn Model.compare_balance(self, balance: Reply, job: Job, day: Day) {
  var at = 0
  while balance.text_at("{job.pool}.{at}.last_day") < date(day) { at += 1 }
  [vacant, over, on_leave, uncovered] = ["vacant", "over", "on_leave", "uncovered"].map(name => {
    balance.json_at("{job.pool}.{at}.{name}").replace(".", "").to_int() else panic("not an amount")
  }) else panic("there are four")

  expect vacant - over == @free(job, day)
  leaves = @leaves.filter(away => @holder(away).job == job and away.first <= day <= away.last)
  expect on_leave == leaves.sum(away => away.units)
  expect uncovered == on_leave - @load(day, held => held.job == job and held.covers is not none)

  // Otherwise more people would be at work than there are posts assigned.
  expect uncovered >= 0
}

test "the server agrees with the model" (steps: [Step; 250]) with scenarios {
  set_time_limit(5m)
  with_district((District { office, .. }) => {
    _ = office.put("/years/2027/funds/title-1", `{"eligible_roles":["coach"]}`)
    _ = office.put("{oak}/grants/title-1", `{"fte":1.5}`)
    var model = Model {}
    for worker in 4..=6 {
      model.hire(office, Held { id: "", worker, job: :teacher, units: 100, first: 1, last: 5 })
    }

    // Generated steps seldom get as far as a hired aide or a cover by themselves.
    model.convert(office, :aide, false, :whole, 1, 5)
    model.hire(office, Held { id: "", worker: 3, job: :aide, units: 100, first: 2, last: 4 })

    for at in [0, 3] {
      model.leave(office, model.held[at], :most, 2, 4)
      model.cover(office, model.leaves[model.leaves.size - 1], 8, :third, none, none)
    }

    // Or as far as a substitute who is busy once their cover ends.
    model.hire(office, Held { id: "", worker: 8, job: :at_elm, units: 70, first: 5, last: 5 })

    // Nor do they often fill the posts that a recount has added.
    if each(false, true) {
      model.recount(office, 2, 100)
      for _ in 0..2 { model.convert(office, :tutor, false, :most, 3, 5) }
    }

    for step in steps {
      match step {
        :hire(worker, job, portion, a, b) => {
          model.hire(office, Held {
            id: "",
            worker,
            job,
            units: portion.units,
            first: min(a, b),
            last: max(a, b),
          })
        }
        :end(n, day) => model.end(office, Int(n) % model.held.size, day)
        // Most steps would meet an empty school if every cancellation were made.
        :cancel(n) => if model.held.count(held => held.covers is none) > 6 {
          model.cancel(office, Int(n) % model.held.size)
        }
        :convert(is_tutor, is_back, portion, a, b) => {
          model.convert(
            office,
            if is_tutor { :tutor } else { :aide },
            is_back,
            portion,
            min(a, b),
            max(a, b),
          )
        }
        :recount(day, lower) => model.recount(office, day, lower)
        :withdraw(places_back) => model.withdraw(office, model.counts.size - 1 - places_back)
        :project(withdraws_first, lower) => {
          // Most steps would otherwise meet a school that has a recount.
          if withdraws_first {
            for number in reverse 1..model.counts.size { model.withdraw(office, number) }
          }

          model.project(office, lower)
        }
        :leave(n, portion, a, b) => {
          model.leave(office, model.held[Int(n) % model.held.size], portion, min(a, b), max(a, b))
        }
        :cover(_, _, _, _, _) | :end_leave(_, _) | :extend_leave(_, _) | :cancel_leave(_)
          if model.leaves.is_empty() => {}
        :cover(n, worker, portion, from, to) => {
          model.cover(office, model.leaves[Int(n) % model.leaves.size], worker, portion, from, to)
        }
        :end_leave(n, day) => model.end_leave(office, Int(n) % model.leaves.size, day)
        :extend_leave(n, day) => model.extend_leave(office, Int(n) % model.leaves.size, day)
        :cancel_leave(n) => model.cancel_leave(office, Int(n) % model.leaves.size)
      }

      model.settle()
    }

    balance = office.get("{oak}/balance")
    for job in Job.all.filter(job => job is not :at_elm) {
      for day in 1..=5 { model.compare_balance(balance, job, day) }
    }

    for worker in 1..=8 { model.compare_assignments(office, worker) }
  })
}
