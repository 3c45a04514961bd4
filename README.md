# School staffing allotments

An HTTP service for one school district. It turns enrollment into each school's allowance of staff positions, and checks hires, split assignments, conversions and midyear vacancies against it. After the fall head count, it shows gains, protected losses and how many more students would earn another post. NOTES.md has the open questions and the finer rules.

## Running it

    stet build
    ADMIN_NAME=admin ADMIN_PASSWORD='a long password' tmp/main

It listens on `HOST` and `PORT` (127.0.0.1:8080), and saves its data in the folder `DATA` (data/). In another terminal:

```sh
TOKEN=$(curl -s 127.0.0.1:8080/login --json '{"name":"admin","password":"a long password"}' | sed 's/.*"token":"\([^"]*\)".*/\1/')
api() { curl -s -w '\n' -X "$1" "127.0.0.1:8080$2" -H "Authorization: Bearer $TOKEN" ${3:+--json "$3"}; }
OAK=/years/2027/schools/oak

# The office sets the year's policy, and Oak's projected enrollment earns 6 + 4 = 10 posts.
api PUT /years/2027 '{"first_day":"2027-08-16","last_day":"2028-06-09","class_sizes":{"k-2":20,"3-5":25},
  "minimum_posts":3,"protected_limit":1,"aide_ratios":{"aide":2.5}}'
api PUT /schools/oak '{"name":"Oak Elementary","principals":[]}'
api PUT $OAK '{"students":{"k-2":110,"3-5":95}}'
api PUT /years/2027/funds/title-1 '{"eligible_roles":["reading-coach"]}'
api PUT $OAK/grants/title-1 '{"fte":1}'
api PUT /employees/e17 '{"name":"Fay Ng"}'

# Fay's time is split between two kinds of funding, and a teaching post becomes 2.5 aides.
api POST /employees/e17/assignments '{"year":"2027","parts":[{"school":"oak","role":"teacher","fte":0.6},
  {"school":"oak","role":"reading-coach","fund":"title-1","fte":0.4}]}'
api POST $OAK/conversions '{"direction":"to_aide","role":"aide","posts":1}'

# The fall count earns only 7 posts, so Oak is cut by 1 and 2 are protected.
api POST $OAK/recounts '{"first_day":"2027-10-01","students":{"k-2":78,"3-5":70}}'
api GET $OAK/balance
```

## Routes

An account is a `principal`, `office` staff or the admin, and each may do all that those before it may. A principal reaches only the schools that list them, and gets 404 for the others. Below, `…` is `/years/:year/schools/:school`, and a field with `?` may be left out.

| Route | Who | Body, or what it shows |
|-|-|-|
| `POST /login` | anyone | `name`, `password`. Returns a bearer `token` |
| `POST /join` | anyone | An invitation's `code`, and the `password` to set |
| `POST /password`, `POST /logout` | principal | `old_password` and `password`, for the first |
| `POST /accounts` | admin | `name`, `rank`. Returns an `id`, and a `code` to hand over, which works once within a week |
| `DELETE /accounts/:id` | admin | Removes an account |
| `GET /accounts` | office | Everyone's id and rank |
| `PUT /schools/:school` | office | `name`, and `principals`, which is a list of account ids |
| `PUT /employees/:employee` | office | `name` |
| `PUT /years/:year` | office | The policy, as above. `class_sizes` is by grade band, and `aide_ratios` by role |
| `PUT /years/:year/funds/:fund` | office | A restricted fund's `eligible_roles` |
| `GET /schools`, `/employees`, `/years`, `/years/:year/funds` | principal | Lists of those |
| `PUT …`, `DELETE …` | office | Gives a school its allotment, from the projected `students` by band, or withdraws it |
| `PUT …/grants/:fund` | office | `fte`, the school's positions from that fund |
| `GET …` | principal | The school's counts and grants |
| `POST /employees/:employee/assignments` | principal | `year` and `parts`, each with `school`, `role`, `fte`, `fund?`, `first_day?` and `last_day?`. All are saved, or none |
| `POST /employees/:employee/assignments/:id/end` | principal | `last_day`. The post is vacant from the next day |
| `DELETE /employees/:employee/assignments/:id` | principal | Cancels an assignment |
| `GET /employees/:employee/assignments`, `GET …/assignments` | principal | An employee's or a school's assignments |
| `POST …/conversions` | principal | `direction` (`to_aide` or `to_teaching`), `role`, `posts` of teaching time, `first_day?` and `last_day?` |
| `GET …/balance` | principal | What's `allowed`, `assigned`, `vacant` and `over` through the year, for teaching, each aide role and each fund |
| `POST …/recounts`, `POST …/recounts/preview` | office | `first_day` and `students`. Returns the head-count report. A preview saves nothing |
| `GET …/head-count`, `GET /years/:year/head-counts` | principal | `gain` and `cut` against the projection, `protected` posts, and `students_for_next_post`, both in all and by band |

Dates include both ends, and default to the year's. Amounts have two decimal places. The district's lists take `?limit=` and `?from=`, and return `items` and the `next` page's `from`. A write that repeats an `Idempotency-Key` header is done once. A change that doesn't fit gets 409, as in `{"error":"over_full_time","message":"the employee has only 0.40 free on 2027-12-17"}`.

## What's proved, checked and tested

**Proved**
- No employee's assignments add up to more than full time on any date, across all schools and years.
- No route assigns anyone to a restricted fund that doesn't list their role.
- A conversion moves exactly the teaching time that it's given, on just its dates, in either direction. It's refused exactly when that time isn't vacant, or, going back, wasn't converted or pays an aide.
- Whatever has been converted, a school's teaching time and its converted time add up to its allowance, and its aide time is at most the converted time at the year's ratio.
- A recount lowers no date's posts by more than the protected limit, and neither do several together.
- A count earns the fewest classes that seat each band, or the minimum. A school holds exactly that, unless the limit protects more.
- Each band's `students_for_next_post` is exactly the number that would raise the allowance.

**Checked on every change,** which isn't saved if it fails (src/safeguards.stet)
- No hire, conversion or grant takes a school over its allowance.
- A role isn't dropped from a fund that pays for it.
- An allowance that's in use isn't replaced, and nor is its year's policy.
- A principal changes only their own schools' assignments and conversions.

**Only tested**
- Finding a school's assignments and each band's class size, reading requests and writing replies, including the balance and the report's `gain`, `cut` and `protected`. Hires, conversions, recounts and balances are also compared with a plain model.
- The `students_for_next_post` over all bands, against a search.
- Who may see what, accounts, races, and crashes and disk faults during a hire.
- One school at all of its limits at once (test/largest.py), where the slowest request takes about 0.1 s.
