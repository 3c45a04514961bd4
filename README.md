# School staffing allotments

This is an HTTP service with which a school district decides how many staff each school may have, and keeps its hiring within that. The district office enters each school's enrollment, and the service turns it into an allowance of positions. Principals then hire against that allowance, and a change that doesn't fit is refused. After the fall head count, the service shows each school's gains, its protected losses, and how many more students would earn it another position. NOTES.md has the finer rules.

## The words that it uses

- A **post** is one full-time position. Amounts such as `fte` are in posts, so 0.50 is half time.
- A year's **policy** sets its dates, the class size of each grade **band**, and the fewest posts that a school gets.
- A **count** is a school's students in each band, and earns a teaching post for each class. The first count is the **projection**, and any later one is a **recount**.
- A school's **allowance** is the teaching posts that its counts give it. Recounts can cut it by no more than the policy's **protected limit**. A cut removes nobody, so it may leave the school **over** its allowance.
- A restricted **fund** pays only for the roles that it lists, and a **grant** gives a school posts from one.
- A **conversion** trades teaching time for aide time, or back, at the policy's ratio.
- A school's **allotment** is its allowance, grants and conversions for one year.
- An **assignment** puts an employee in all or part of a post, for a range of dates. A **hire** makes one assignment for each of its **parts**.
- A **leave** is time away from an assignment. Meanwhile the post is **held**, which means that it still counts as filled. A **cover** is a substitute's assignment to a held post.

## Running it

    stet build
    ADMIN_NAME=admin ADMIN_PASSWORD='a long password' tmp/main

The server listens on `HOST` and `PORT` (127.0.0.1:8080), and saves its data in the folder `DATA` (data/). Set `STET_MEMORY`, as in `2G`, since the replies that are kept for idempotency keys can take half of that, and as much disk.

In another terminal, this takes one school through its year:

```sh
TOKEN=$(curl -s 127.0.0.1:8080/login --json '{"name":"admin","password":"a long password"}' | sed 's/.*"token":"\([^"]*\)".*/\1/')
api() { curl -s -w '\n' -X "$1" "127.0.0.1:8080$2" -H "Authorization: Bearer $TOKEN" ${3:+--json "$3"}; }
OAK=/years/2027/schools/oak

# The office sets the year's policy, and Oak's projected enrollment earns 6 + 4 = 10 posts.
api PUT /years/2027 '{"first_day":"2027-08-16","last_day":"2028-06-09","class_sizes":{"k-2":20,"3-5":25},
  "minimum_posts":3,"protected_limit":1,"aide_ratios":{"aide":2.5}}'
api PUT /schools/oak '{"name":"Oak Elementary","principals":[]}'
api PUT $OAK '{"students":{"k-2":110,"3-5":95}}'
api PUT /years/2027/funds/title-1 '{"eligible_roles":["reading-coach"]}'
api PUT $OAK/grants/title-1 '{"fte":1}'
api PUT /employees/e17 '{"name":"Fay Ng"}'

# Fay's time is split between two kinds of funding, and a teaching post becomes 2.5 aides.
api POST /employees/e17/assignments '{"year":"2027","parts":[{"school":"oak","role":"teacher","fte":0.6},
  {"school":"oak","role":"reading-coach","fund":"title-1","fte":0.4}]}'
api POST $OAK/conversions '{"direction":"to_aide","role":"aide","posts":1}'

# Tom's post is held while he's on leave, and Sue covers it without taking another.
new_id() { sed 's/.*"id":"\([^"]*\)".*/\1/'; }
api PUT /employees/t1 '{"name":"Tom Ek"}'
api PUT /employees/s1 '{"name":"Sue Oda"}'
HELD=$(api POST /employees/t1/assignments '{"year":"2027","parts":[{"school":"oak","role":"teacher","fte":1}]}' | new_id)
LEAVE=$(api POST /employees/t1/assignments/$HELD/leaves '{"first_day":"2028-01-10","last_day":"2028-03-31"}' | new_id)
api POST /employees/s1/assignments '{"year":"2027","parts":[{"school":"oak","role":"teacher","fte":1,"covers":"'$LEAVE'"}]}'

# The fall count earns only 7 posts, so Oak is cut by 1 and 2 are protected.
api POST $OAK/recounts '{"first_day":"2027-10-01","students":{"k-2":78,"3-5":70}}'
api GET $OAK/balance
```

The last reply is Oak's balance. From October 1, it's `allowed` 8.00 teaching posts, of which 1.60 are `assigned` and 6.40 are `vacant`.

### Upgrading

A new release opens an earlier one's data. An earlier release won't open data that this one has changed, so take a backup before upgrading: stop the server, and copy its `DATA` folder.

### Replacing an admin

1. Restart the server on the same `DATA`, with the new admin's `ADMIN_NAME` and `ADMIN_PASSWORD`. Use a name that no account has and no admin has had, since the settings never promote an account or bring back one that was removed. Or name another current admin, who keeps their own password.
2. Log in as that admin, and find the old one's `id` with `GET /accounts`.
3. Send `DELETE /accounts/:id`. The old admin has full access until then, and afterwards their tokens and password get 401.
4. That also voids every unused invitation code, whoever made it, so each gets 403 `bad_code`. Those accounts stay listed, with their ranks and schools. Invite again each one that you still want, and hand over the new code.
5. Check each account that has already joined. It may be the old admin's even if it has a colleague's name, since whoever makes a code can use it. If that colleague didn't choose its password, remove it and invite them again.

## Routes

An account is a `principal`, `office` staff or an `admin`, and each may do all that those before it may. A principal reaches only the schools that list them, and gets 404 for the others. Below, `…` is `/years/:year/schools/:school`, and a field with `?` may be left out.

| Route | Who | Body, or what it shows |
|-|-|-|
| `GET /healthz` | anyone | Gets 200 while the server is up |
| `POST /login` | anyone | `name`, `password`. Returns a bearer `token` |
| `POST /join` | anyone | An invitation's `code`, and the `password` to set |
| `POST /password`, `POST /logout` | principal | `old_password` and `password`, for the first |
| `POST /accounts` | admin | `name`, `rank`. Returns an `id`, and a `code` to hand over, which works once within a week |
| `DELETE /accounts/:id` | admin | Removes an account, and ends its sessions. Removing an admin also voids every unused code. Only the admin whom `ADMIN_NAME` names can remove another admin, and nobody can remove themselves |
| `GET /accounts` | office | Everyone's id and rank |
| `PUT /schools/:school` | office | `name`, and `principals`, which is a list of account ids |
| `PUT /employees/:employee` | office | `name`. Gets 201 for a new code. For one that's in use, even by mistake, it renames that employee and gets 200 |
| `PUT /years/:year` | office | The policy, as above. `class_sizes` is by grade band, and `aide_ratios` by role |
| `PUT /years/:year/funds/:fund` | office | A restricted fund's `eligible_roles` |
| `GET /schools`, `/employees`, `/years`, `/years/:year/funds` | principal | Lists of those |
| `PUT …`, `DELETE …` | office | Gives a school its allotment, from the projected `students` by band, replaces that projection, or withdraws the allotment |
| `PUT …/grants/:fund` | office | `fte`, the school's posts from that fund. A grant is for the whole year, so it can't be stopped midyear. A grant of 0 removes it |
| `GET …` | principal | The school's counts and grants |
| `POST /employees/:employee/assignments` | principal | `year` and `parts`, each with `school`, `role`, `fte`, `fund?`, `first_day?`, `last_day?` and `covers?`. All are saved, or none |
| `POST /employees/:employee/assignments/:id/end` | principal | `last_day`. The post is vacant from the next day, and its leaves and their covers end too |
| `DELETE /employees/:employee/assignments/:id` | principal | Cancels an assignment, with its leaves and their covers |
| `POST /employees/:employee/assignments/:id/leaves` | principal | `first_day?`, `last_day?` and `fte?`, which default to the assignment's. Returns the leave, with its `id` |
| `POST /employees/:employee/assignments/:id/leaves/:leave/end` | principal | `last_day`. Covers that ran past it end on it, and later ones are removed |
| `POST /employees/:employee/assignments/:id/leaves/:leave/extend` | principal | `last_day`. Covers that ran to the old last day run to the new one. Returns the leave |
| `DELETE /employees/:employee/assignments/:id/leaves/:leave` | principal | Cancels a leave and its covers |
| `GET /employees/:employee/assignments`, `GET …/assignments` | principal | An employee's or a school's assignments, each with its `leaves` in date order, and for a cover the leave that it `covers` |
| `POST …/conversions` | principal | `direction` (`to_aide` or `to_teaching`), `role`, `posts` of teaching time, `first_day?` and `last_day?` |
| `GET …/balance` | principal | What's `allowed`, `assigned`, `vacant`, `over`, `on_leave` and `uncovered` through the year, for teaching, each aide role and each fund |
| `POST …/recounts`, `POST …/recounts/preview` | office | `first_day` and `students`. Returns the head-count report. A preview saves nothing |
| `DELETE …/recounts/:number` | office | Withdraws the latest recount, by its place in `counts`, where the first recount is 1. Returns the head-count report. Gets 409 `not_latest` for an earlier one, and `recount_in_use` if the other counts never gave the posts that are in use |
| `GET …/head-count`, `GET /years/:year/head-counts` | principal | `gain` and `cut` against the projection, `protected` posts, and `students_for_next_post`, both in all and by band |

Dates include both ends, and default to the year's. Amounts have two decimal places. The district's lists take `?limit=` and `?from=`, and return `items` and the `next` page's `from`. A write that repeats an `Idempotency-Key` header is done once. A change that doesn't fit gets 409, as in `{"error":"over_full_time","message":"the employee has only 0.40 free on 2027-12-17"}`.

### Leave and cover

During a leave, the assignment still counts in full toward the school's allowance and the employee's full time. A leave has to be within its assignment's dates (`bad_dates`) and time (`over_assignment`), and share no date with another (`leave_overlaps`). An assignment has at most 50 (`too_many`), and a cover has none (`is_cover`). A leave is from one assignment, so it doesn't stop its employee from working or covering elsewhere, within their full time.

A part whose `covers` is a leave's id makes a cover, whose dates default to the leave's. It uses the held post, so `assigned` leaves it out, and even a school that's full or over can hire it. It counts toward the substitute's full time and both yearly limits. It's refused for the first of these that applies:

1. 404, if the part's school has no such leave that year.
2. 400 `bad_dates`, if its dates are reversed or outside the leave's.
3. 409 `wrong_cover`, if its role or fund isn't the held assignment's, or the leave is the substitute's own.
4. 409 `over_leave`, if the leave's covers would add up to more than the leave on any date.
5. 409 `over_full_time`.

A leave that runs over can be extended, even at a school that's full, over or at its limits. The leave and its covers keep their ids, and a cover that ended earlier stays as it is. Sending the present last day changes nothing. An extension is refused whole for the first of these that applies:

1. 404, if the assignment has no such leave, or is at another principal's school.
2. 400 `bad_dates`, if `last_day` is before the leave's or after the assignment's.
3. 409 `leave_overlaps`, if it would reach another of the assignment's leaves.
4. 409 `over_full_time`, if a substitute isn't free on the added dates, as in "the substitute s2 has only 0.00 free on 2028-04-10". If several aren't, it's for the earliest date, and on a tie for the code that's first in the list of employees. To extend the leave without them, first end their cover a day early, or cancel it.

### Mending a mistake

**A mistyped projection.** While a school has no recount, send `PUT …` again, and it's as if those figures had been entered first. The protected limit doesn't apply, and later cuts are measured from the new projection. Assignments, leaves, conversions and grants stay as they are. It gets 409 `allotment_in_use` if the school has a recount, or if on any date the teachers paid from its teaching posts and its converted time add up to more than the new projection gives. The message then has the first such date. Held posts count, and covers don't.

So the office can lower a school by more than the protected limit, by withdrawing its recounts and replacing its projection, but never below what's in use.

**A mistyped recount whose posts are in use.** Withdrawing it gets 409 `recount_in_use`. Cancel those hires first, withdraw it and enter the right recount, and make the hires again afterwards. Canceling a hire also cancels its leaves and their covers, so enter those again too.

**A wrong ending at a school that's over.** The school can't hire the person back while it's over. The office can mend that by withdrawing the recount, hiring them again from the next day, and entering the recount again.

## Limits

- Each year, a school has at most 5,000 assignments, 100 grants and 100 counts. Covers count as assignments, so a large school that hires 27 one-day substitutes a day can run out before the year ends.
- An employee has at most 1,000 assignments in each year. That's across all schools, so one principal can use them all up.
- A year's policy can't change while any school has an allotment for it. Set its `last_day` late enough for snow days, and list every aide role that it may need.
- A refused hire or extension tells a principal how much of an employee's time is free on a date. That shows when they work elsewhere, though not where.
- One change may take about a second, use 256 MiB of memory and save 64 MiB. Ending or canceling a leave saves the whole history of each substitute whose cover changes. With over 1,000 long-serving substitutes, it may be refused whole, with 413 or 422, and some of the covers then have to be canceled first.

## What's proved, and what's only tested

The proofs assume that the store's library works as it says and never gives two leaves the same id, and that signing in finds the right account and rank.

**These are proved of every route,** including any that's added later.
- No employee is assigned more than full time on any date, across all schools and years, counting held posts and covers.
- No hire, conversion, grant or new projection takes a school over its allowance on any date, or further over. While it's over its teaching posts, no more of its aide time is filled.
- A restricted fund pays only for the roles that it lists for that year.
- Recounts, singly or together, lower no date's posts by more than the protected limit. That's also so of those that remain after a withdrawal.
- Once a recount is withdrawn or a projection replaced, the school's teachers and converted time take, on every date, no more teaching posts than some remaining count gave.
- A leave's covers never add up to more than the leave, or outlast it, and they have the held assignment's year, school, role and fund.
- An allowance that has a recount only gains recounts or loses its latest, and one that's in use isn't withdrawn. A policy is fixed while a school has an allotment, and no two years share a date.
- A principal changes only their own schools' assignments and conversions, and no allowance, grant, fund, year or school.

For an extension, the proofs about funds and covers rest on a check on every call. Two more rules are checked on every change, and aren't proved: a school is never removed, and an assignment's leaves lie within its dates and time, and share no date.

**These are proved of the function that does one step** of a request. That a route takes the right steps, with the values that were sent, is only tested.
- A count earns the fewest classes that seat each band, or the minimum, and the school gets exactly that unless the limit protects more. Its report has the right `gain`, `cut` and `protected`.
- `students_for_next_post` is the fewest that would raise the allowance, for each band and for all together. It ignores a band's limit of 100,000 students.
- A hire, a cover, a conversion or an extension is found to have room exactly when the time that it needs is free on each date. An aide's hire also needs the school not to be over.
- A new leave is accepted exactly when it meets the conditions in "Leave and cover". So is an extension's last day.
- Converting creates nothing. Teaching time and converted time add up to the allowance, and aide time is at most the converted time at the year's ratio.
- Ending or canceling an assignment frees just its time. Ending, canceling or extending a leave's covers changes just those covers. Neither that nor setting an assignment's leaves changes what's `assigned`.
- A conversion moves just the time that it's given, a recount adds just its count, and a withdrawal removes just the latest.
- A school's assignments are all found, once each, and its balance has the right figures for each date.
- When a principal reads about one school or employee, neither the reply nor a refusal depends on another school's allotment or assignments.
- The permission to remove an admin goes only to the admin whom the settings name, and never for their own account. That the library refuses the removal without it is only tested.

**These are only tested.**
- Requests are read, saved and answered as they were sent, a valid one is accepted, and a refusal has the right reason, date and substitute. The staffing requests are also compared with a plain model.
- A leave ends on the day that was sent, its covers stay up to that day, and an extension takes them along. The proofs rule out too much cover, but not too little.
- Nobody covers their own leave, the yearly limits hold, and no change to one year shows in another.
- A principal's paged lists, and the replies to their writes, tell nothing of other schools beyond what NOTES.md allows. A reply's timing isn't hidden, and can show roughly how many assignments an employee has elsewhere.
- Accounts and invitations work as described, and removing an admin voids every earlier code.
- Requests that race keep the rules. A crash or a disk fault during a hire, or the ending or extension of a leave, saves all of it or none.
- An earlier release's data still opens, and one school works at all of its limits at once.

To check all of this, run `stet prove --thorough`, and then `stet test --thorough --scripts`.

## Speed

The scripts in slow/ time the largest cases, and each says how to run it. These figures are for a machine with four cores, and vary from run to run.

| Request | Seconds |
|-|-|
| A hire or a balance, where the school's staff have 600,000 earlier assignments | up to 0.02 |
| A hire at ten schools, whose 2,400 substitutes have 4.3 million earlier assignments | 0.05 to 0.2 |
| A hire or an ending, for an employee with 30,000 assignments | 0.1 to 0.2 |
| A hire at a school whose 5,000 assignments nearly all have 50 leaves | 0.1 to 0.35 |
| Extending a leave with 100 substitutes, who have 1,000 assignments each | 0.2 to 0.3 |
| Canceling a leave with 180 such substitutes | 0.3 to 0.55 |
