// Compares the server with a plain model of SPEC.md and NOTES.md, which calls none of its code.
// Amounts are in hundredths of a post, and the five days are October 1 to 5.
import json
import server/scenarios { Reply, TestClient }
import ./district { District, dates, hire, oak, part, with_district }

type Day = Int where 1 <= it <= 5
type Worker = Int where 1 <= it <= 6
type Lower = Int where 0 <= it <= 100

// From the latest recount, so only 0 can be withdrawn.
type PlacesBack = Int where -1 <= it <= 1

table Portion | units: Int | text: Str {
  whole       | 100        | "1"
  most        | 67         | "0.67"
  half        | 50         | "0.5"
  third       | 33         | "0.33"
}

// `pool` is where the balance shows it. Elm's teachers only matter for full time.
table Job | school: Str | role: Str | pool: Str {
  teacher | "oak"       | "teacher" | "teaching"
  aide    | "oak"       | "aide"    | "aides.aide"
  tutor   | "oak"       | "tutor"   | "aides.tutor"
  coach   | "oak"       | "coach"   | "funds.title-1"
  at_elm  | "elm"       | "teacher" | "teaching"
}

type Step =
  | hire(Worker, Job, Portion, Day, Day)
  | end(u8, Day)
  | cancel(u8)
  | convert(is_tutor: Bool, is_back: Bool, portion: Portion, a: Day, b: Day)
  | recount(Day, Lower)
  | withdraw(places_back: PlacesBack)

data Held { id: Text, worker: Worker, job: Job, units: Int, first: Day, last: Day }

data Count { from: Day, posts: Int }

// The arrays are by day. Oak starts with 5 posts, of which 3 are filled.
data Model {
  held: List<Held> = [],
  counts: List<Count> = [Count { from: 1, posts: 500 }],
  to_aide: [Int; 6] = [0; 6],
  to_tutor: [Int; 6] = [0; 6],
}

fn Model.posts(self, day: Int) -> Int {
  @counts.last_where(count => count.from <= day)?.posts else panic("the projection is from day 1")
}

fn Model.most_posts(self) -> Int {
  @counts.map(count => count.posts).max() else panic("the projection stays")
}

fn Model.load(self, day: Int, counts: fn(Held) -> Bool) -> Int {
  @held.filter(held => counts(held) and held.first <= day <= held.last).sum(held => held.units)
}

fn Model.free(self, job: Job, day: Int) -> Int {
  allowed = match job {
    :teacher => @posts(day) - @to_aide[day] - @to_tutor[day]
    :aide => (@to_aide[day] * 250).floor_div(100)
    :tutor => (@to_tutor[day] * 133).floor_div(100)
    :coach => 150
    :at_elm => 300
  }

  allowed - @load(day, held => held.job == job)
}

fn date(day: Day) -> Text { "2027-10-0{day}" }

fn Model.hire(edit self, office: TestClient, take new: Held) {
  fits = every day in new.first..=new.last {
    @load(day, held => held.worker == new.worker) + new.units <= 100
      and @free(new.job, day) >= new.units
      and (new.job is not :aide | :tutor or @free(:teacher, day) >= 0)
  }

  more = dates(date(new.first), date(new.last))
    + if new.job is :coach { `,"fund":"title-1"` } else { "" }
  fte = "{new.units / 100}.{(new.units % 100).zero_pad(2)}"
  reply = hire(office, "e{new.worker}", [part(new.job.school, new.job.role, fte, more)])
  expect reply.status() == if fits { 201 } else { 409 }
  if fits {
    @held.push(Held { ..new, id: reply.text_at("assignments.0.id") })
  }
}

fn Model.end(edit self, office: TestClient, at: Int, day: Day) {
  edit held = @held[at]
  form = json.object().put("last_day", date(day)).finish()
  reply = office.post("/employees/e{held.worker}/assignments/{held.id}/end", form)
  expect reply.status() == if held.first <= day <= held.last { 200 } else { 400 }
  if held.first <= day { held.last = min(held.last, day) }
}

fn Model.cancel(edit self, office: TestClient, at: Int) {
  held = @held.remove(at)
  expect office.delete("/employees/e{held.worker}/assignments/{held.id}").status() == 204
}

fn Model.convert(
  edit self,
  office: TestClient,
  job: Job,
  is_back: Bool,
  portion: Portion,
  first: Day,
  last: Day,
) {
  var next = copy self
  edit converted = if job is :tutor { next.to_tutor } else { next.to_aide }
  for day in first..=last {
    converted[day] += if is_back { -portion.units } else { portion.units }
  }

  fits = every day in first..=last {
    next.free(if is_back { job } else { :teacher }, day) >= 0
  }

  direction = if is_back { "to_teaching" } else { "to_aide" }
  reply =
    district.convert(office, direction, job.role, portion.text, dates(date(first), date(last)))
  expect reply.status() == if fits { 200 } else { 409 }
  if fits { self = next }
}

fn Model.recount(edit self, office: TestClient, from: Day, lower: Lower) {
  reply = office.post("{oak}/recounts", district.recount_form(date(from), lower))
  fits = @counts.all(count => count.from <= from) and @counts.size < 100
  expect reply.status() == if fits { 201 } else { 409 }
  if not fits { return }

  posts = max(max((lower + 19) / 20 + 2, 3) * 100, @most_posts() - 100)
  @counts.push(Count { from, posts })
}

fn Model.withdraw(edit self, office: TestClient, number: Int) {
  reply = office.delete("{oak}/recounts/{number}")
  if number < 1 or number >= @counts.size {
    expect reply.status() == 404
    return
  }

  if number < @counts.size - 1 {
    expect reply.text_at("error") == "not_latest"
    return
  }

  var next = copy self
  _ = next.counts.pop()
  for day in 1..=5 {
    used = @load(day, held => held.job is :teacher) + @to_aide[day] + @to_tutor[day]
    if used > next.most_posts() {
      expect reply.text_at("error") == "recount_in_use"
      expect reply.text_at("message").contains(date(day))
      return
    }
  }

  expect reply.status() == 200 and reply.int_at("posts") * 100 == next.posts(5)
  self = next
}

// What's vacant, less what's over, by the server's balance.
fn shown_free(balance: Reply, job: Job, day: Day) -> Int {
  var at = 0
  while balance.text_at("{job.pool}.{at}.last_day") < date(day) { at += 1 }
  [vacant, over] = ["vacant", "over"].map(name => {
    balance.json_at("{job.pool}.{at}.{name}").replace(".", "").to_int() else panic("not an amount")
  }) else panic("there are two")

  vacant - over
}

test "the server agrees with the model" (steps: [Step; 150]) with scenarios {
  set_time_limit(5m)
  with_district((District { office, .. }) => {
    _ = office.put("/years/2027/funds/title-1", `{"eligible_roles":["coach"]}`)
    _ = office.put("{oak}/grants/title-1", `{"fte":1.5}`)
    var model = Model {}
    for worker in 4..=6 {
      model.hire(office, Held { id: "", worker, job: :teacher, units: 100, first: 1, last: 5 })
    }

    // Generated steps seldom get as far as a hired aide by themselves.
    model.convert(office, :aide, false, :whole, 1, 5)
    model.hire(office, Held { id: "", worker: 3, job: :aide, units: 100, first: 2, last: 4 })

    // Nor do they often fill the posts that a recount has added.
    if each(false, true) {
      model.recount(office, 2, 100)
      for _ in 0..2 { model.convert(office, :tutor, false, :most, 3, 5) }
    }

    for step in steps {
      match step {
        :hire(worker, job, portion, a, b) => {
          model.hire(office, Held {
            id: "",
            worker,
            job,
            units: portion.units,
            first: min(a, b),
            last: max(a, b),
          })
        }
        :end(n, day) => model.end(office, Int(n) % model.held.size, day)
        // Most steps would meet an empty school if every cancellation were made.
        :cancel(n) => if model.held.size > 6 { model.cancel(office, Int(n) % model.held.size) }
        :convert(is_tutor, is_back, portion, a, b) => {
          model.convert(
            office,
            if is_tutor { :tutor } else { :aide },
            is_back,
            portion,
            min(a, b),
            max(a, b),
          )
        }
        :recount(day, lower) => model.recount(office, day, lower)
        :withdraw(places_back) => model.withdraw(office, model.counts.size - 1 - places_back)
      }
    }

    balance = office.get("{oak}/balance")
    for job in Job.all.filter(job => job is not :at_elm) {
      for day in 1..=5 { expect shown_free(balance, job, day) == model.free(job, day) }
    }
  })
}
