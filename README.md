# School staffing allotments

An HTTP service for one school district. It turns enrollment into each school's allowance of staff positions, and checks hires, split assignments, conversions, leaves and midyear vacancies against it. After the fall head count, it shows gains, protected losses and how many more students would earn another post. NOTES.md has the finer rules.

## Running it

    stet build
    ADMIN_NAME=admin ADMIN_PASSWORD='a long password' tmp/main

It listens on `HOST` and `PORT` (127.0.0.1:8080), and saves its data in the folder `DATA` (data/). Set `STET_MEMORY`, as in `2G`, since the replies that are kept for idempotency keys can take half of that, and as much disk. In another terminal:

```sh
TOKEN=$(curl -s 127.0.0.1:8080/login --json '{"name":"admin","password":"a long password"}' | sed 's/.*"token":"\([^"]*\)".*/\1/')
api() { curl -s -w '\n' -X "$1" "127.0.0.1:8080$2" -H "Authorization: Bearer $TOKEN" ${3:+--json "$3"}; }
OAK=/years/2027/schools/oak

# The office sets the year's policy, and Oak's projected enrollment earns 6 + 4 = 10 posts.
api PUT /years/2027 '{"first_day":"2027-08-16","last_day":"2028-06-09","class_sizes":{"k-2":20,"3-5":25},
  "minimum_posts":3,"protected_limit":1,"aide_ratios":{"aide":2.5}}'
api PUT /schools/oak '{"name":"Oak Elementary","principals":[]}'
api PUT $OAK '{"students":{"k-2":110,"3-5":95}}'
api PUT /years/2027/funds/title-1 '{"eligible_roles":["reading-coach"]}'
api PUT $OAK/grants/title-1 '{"fte":1}'
api PUT /employees/e17 '{"name":"Fay Ng"}'

# Fay's time is split between two kinds of funding, and a teaching post becomes 2.5 aides.
api POST /employees/e17/assignments '{"year":"2027","parts":[{"school":"oak","role":"teacher","fte":0.6},
  {"school":"oak","role":"reading-coach","fund":"title-1","fte":0.4}]}'
api POST $OAK/conversions '{"direction":"to_aide","role":"aide","posts":1}'

# Tom's post is held while he's on leave, and Sue covers it without taking another.
new_id() { sed 's/.*"id":"\([^"]*\)".*/\1/'; }
api PUT /employees/t1 '{"name":"Tom Ek"}'
api PUT /employees/s1 '{"name":"Sue Oda"}'
HELD=$(api POST /employees/t1/assignments '{"year":"2027","parts":[{"school":"oak","role":"teacher","fte":1}]}' | new_id)
LEAVE=$(api POST /employees/t1/assignments/$HELD/leaves '{"first_day":"2028-01-10","last_day":"2028-03-31"}' | new_id)
api POST /employees/s1/assignments '{"year":"2027","parts":[{"school":"oak","role":"teacher","fte":1,"covers":"'$LEAVE'"}]}'

# The fall count earns only 7 posts, so Oak is cut by 1 and 2 are protected.
api POST $OAK/recounts '{"first_day":"2027-10-01","students":{"k-2":78,"3-5":70}}'
api GET $OAK/balance
```

### Replacing an admin

1. Restart the server on the same `DATA`, with the new admin's `ADMIN_NAME` and `ADMIN_PASSWORD`. Use a name that no account has and no admin has had, since the settings never promote an account or bring back one that was removed. Or name another current admin, who keeps their own password.
2. Log in as that admin, and find the old one's `id` with `GET /accounts`.
3. Send `DELETE /accounts/:id`. The old admin has full access until then, and afterwards their tokens and password get 401.
4. That also voids every unused invitation code, whoever made it, so each gets 403 `bad_code`. Those accounts stay listed, with their ranks and schools. Invite again each one that you still want, and hand over the new code.
5. Check each account that has already joined. It may be the old admin's even if it has a colleague's name, since whoever makes a code can use it. If that colleague didn't choose its password, remove it and invite them again.

## Routes

An account is a `principal`, `office` staff or an `admin`, and each may do all that those before it may. A principal reaches only the schools that list them, and gets 404 for the others. Below, `…` is `/years/:year/schools/:school`, and a field with `?` may be left out.

| Route | Who | Body, or what it shows |
|-|-|-|
| `POST /login` | anyone | `name`, `password`. Returns a bearer `token` |
| `POST /join` | anyone | An invitation's `code`, and the `password` to set |
| `POST /password`, `POST /logout` | principal | `old_password` and `password`, for the first |
| `POST /accounts` | admin | `name`, `rank`. Returns an `id`, and a `code` to hand over, which works once within a week |
| `DELETE /accounts/:id` | admin | Removes an account, and ends its sessions. Removing an admin also voids every unused code. Only the admin whom `ADMIN_NAME` names can remove another admin, and nobody can remove themselves |
| `GET /accounts` | office | Everyone's id and rank |
| `PUT /schools/:school` | office | `name`, and `principals`, which is a list of account ids |
| `PUT /employees/:employee` | office | `name` |
| `PUT /years/:year` | office | The policy, as above. `class_sizes` is by grade band, and `aide_ratios` by role |
| `PUT /years/:year/funds/:fund` | office | A restricted fund's `eligible_roles` |
| `GET /schools`, `/employees`, `/years`, `/years/:year/funds` | principal | Lists of those |
| `PUT …`, `DELETE …` | office | Gives a school its allotment, from the projected `students` by band, replaces that projection, or withdraws the allotment |
| `PUT …/grants/:fund` | office | `fte`, the school's positions from that fund |
| `GET …` | principal | The school's counts and grants |
| `POST /employees/:employee/assignments` | principal | `year` and `parts`, each with `school`, `role`, `fte`, `fund?`, `first_day?`, `last_day?` and `covers?`. All are saved, or none |
| `POST /employees/:employee/assignments/:id/end` | principal | `last_day`. The post is vacant from the next day, and its leaves and their covers end too |
| `DELETE /employees/:employee/assignments/:id` | principal | Cancels an assignment, with its leaves and their covers |
| `POST /employees/:employee/assignments/:id/leaves` | principal | `first_day?`, `last_day?` and `fte?`, which default to the assignment's. Returns the leave, with its `id` |
| `POST /employees/:employee/assignments/:id/leaves/:leave/end` | principal | `last_day`. Covers that ran past it end on it, and later ones are removed |
| `POST /employees/:employee/assignments/:id/leaves/:leave/extend` | principal | `last_day`. Covers that ran to the old last day run to the new one. Returns the leave |
| `DELETE /employees/:employee/assignments/:id/leaves/:leave` | principal | Cancels a leave and its covers |
| `GET /employees/:employee/assignments`, `GET …/assignments` | principal | An employee's or a school's assignments, each with its `leaves` in date order, and for a cover the leave that it `covers` |
| `POST …/conversions` | principal | `direction` (`to_aide` or `to_teaching`), `role`, `posts` of teaching time, `first_day?` and `last_day?` |
| `GET …/balance` | principal | What's `allowed`, `assigned`, `vacant`, `over`, `on_leave` and `uncovered` through the year, for teaching, each aide role and each fund |
| `POST …/recounts`, `POST …/recounts/preview` | office | `first_day` and `students`. Returns the head-count report. A preview saves nothing |
| `DELETE …/recounts/:number` | office | Withdraws the latest recount, by its place in `counts`, where the first recount is 1. Returns the head-count report. Gets 409 `not_latest` for an earlier one, and `recount_in_use` if the other counts never gave the posts that are in use |
| `GET …/head-count`, `GET /years/:year/head-counts` | principal | `gain` and `cut` against the projection, `protected` posts, and `students_for_next_post`, both in all and by band |

Dates include both ends, and default to the year's. Amounts have two decimal places. The district's lists take `?limit=` and `?from=`, and return `items` and the `next` page's `from`. A write that repeats an `Idempotency-Key` header is done once. A change that doesn't fit gets 409, as in `{"error":"over_full_time","message":"the employee has only 0.40 free on 2027-12-17"}`.

### Mending a mistake

**A mistyped projection.** While a school has no recount, send `PUT …` again, and it's as if those figures had been entered first. The protected limit doesn't apply, and later cuts are measured from the new projection. Assignments, leaves, conversions and grants stay as they are. It gets 409 `allotment_in_use` if the school has a recount, or if on any date the teachers paid from its teaching posts and its converted time add up to more than the new projection gives. The message then has the first such date. Held posts count, and covers don't.

**A mistyped recount whose posts are in use.** Withdrawing it gets 409 `recount_in_use`. Cancel those hires first, withdraw it and enter the right recount, and make the hires again afterwards. Canceling a hire also cancels its leaves and their covers, so enter those again too.

**A wrong ending at a school that's over.** The school can't hire the person back while it's over. The office can mend that by withdrawing the recount, hiring them again from the next day, and entering the recount again.

### Leave and cover

During a leave, the post is held: the assignment still counts in full toward the school's allowance and the employee's full time. A leave has to be within its assignment's dates (`bad_dates`) and time (`over_assignment`), and share no date with another (`leave_overlaps`). An assignment has at most 50 (`too_many`), and a cover has none (`is_cover`). A leave is from one assignment, so it doesn't stop its employee from working or covering elsewhere, within their full time.

A part whose `covers` is a leave's id makes a cover, whose dates default to the leave's. It uses the held post, so `assigned` leaves it out, and even a school that's full or over can hire it. It counts toward the substitute's full time and both yearly limits. It's refused for the first of these that applies:

1. 404, if the part's school has no such leave that year.
2. 400 `bad_dates`, if its dates are reversed or outside the leave's.
3. 409 `wrong_cover`, if its role or fund isn't the held assignment's, or the leave is the substitute's own.
4. 409 `over_leave`, if the leave's covers would add up to more than the leave on any date.
5. 409 `over_full_time`.

A leave that runs over can be extended, even at a school that's full, over or at its limits. The leave and its covers keep their ids, and a cover that ended earlier stays as it is. Sending the present last day changes nothing. An extension is refused whole for the first of these that applies:

1. 404, if the assignment has no such leave, or is at another principal's school.
2. 400 `bad_dates`, if `last_day` is before the leave's or after the assignment's.
3. 409 `leave_overlaps`, if it would reach another of the assignment's leaves.
4. 409 `over_full_time`, if a substitute isn't free on the added dates, as in "the substitute s2 has only 0.00 free on 2028-04-10". If several aren't, it's for the earliest date, and on a tie for the code that's first in the list of employees. To extend the leave without them, first end their cover a day early, or cancel it.

## What's proved, checked and tested

The proofs assume that the store's library works as it says and never gives two leaves the same id, and that signing in finds the right account and rank.

**Proved of every route,** including any that's added later (src/safeguards.stet, and the claims on `Schedule` and `Allowance`)
- No employee's assignments add up to more than full time on any date, across all schools and years. That counts held posts and covers.
- On every date, a leave's covers add up to no more than the leave, so none outlasts it. A cover has the held assignment's year, school, role and fund (src/within_leave.stet). For an extension, the proof rests on a check on every call that the extended covers fit the leave.
- No hire, conversion, grant or new projection takes a school over its allowance on any date, or further over. Only a recount or its withdrawal can. While a school is over its teaching posts, no more of its aide time is filled. Held posts count in full, and covers don't count (src/within_allowance.stet).
- A restricted fund only pays for the roles that it lists for that year, whether it's an assignment or the fund that changes. For an extension, this too rests on a check on every call.
- A recount lowers no date's posts by more than the year's protected limit, and neither do several together. That's also so among the counts that remain after a withdrawal.
- When a recount is withdrawn or a projection is replaced, the teachers paid from the school's teaching posts and its converted time add up, on every date, to no more than the most posts that a remaining count gave. So a new projection leaves the school within its teaching posts.
- An allowance that has a recount only gains recounts or loses its latest, and one that's in use isn't withdrawn. A year's policy doesn't change while a school has an allotment.
- No two years share a date.
- A principal changes only their own schools' assignments and conversions, and no allowance, grant, fund, year or school.

Each change is also checked against these rules as it's saved, apart from full time, the size of a cut and the years' dates, and isn't saved if it fails. That a school is never removed is only checked in that way. Whenever an assignment is made, changed or loaded, its leaves are checked to be within its dates and time, and to share no date. From that, it's proved that they never add up to more than the assignment.

**Proved of one step in a request**

Each of these is proved of the function that does that step. That a route takes all of the right steps, with the values that were sent, and refuses nothing else, is only tested.
- A school's assignments for a year are all found, once each, and no other school's or year's are.
- A school has room for an ordinary hire exactly when that much of its funding is vacant on each date, and, for aide time, its teaching posts aren't over. An employee has room exactly when it keeps them within full time.
- Ending an assignment frees just its time, from the next day. Canceling one frees all of its time. The employee's other assignments stay as they are.
- A leave is accepted exactly when it meets the conditions in "Leave and cover", and has the dates and time that were sent, or else the assignment's. Changing an assignment's leaves changes nothing else about it, so no post is created or given up.
- A leave has room for a cover exactly when that much of it is uncovered on each date. A refusal is for the first date with too little, and has what's free on it.
- When a leave's covers are ended on a day, those that ran past it are shortened, and those that would start later are removed. When they're canceled, all are removed. Neither changes another assignment, or what's `assigned`.
- An extension's last day is accepted exactly when it's no earlier than the leave's, no later than the assignment's, and reaches no other leave. Nothing else about the assignment's leaves changes.
- When a leave's covers are extended, just those that ran to its old last day move to the new one. A substitute has room for that exactly when it keeps them within full time.
- Saving an extension changes no school's `allowed`, `assigned`, `vacant` or `over`.
- A conversion moves exactly the teaching time that it's given, on just its dates, in either direction. It's refused exactly when that time isn't vacant, or, going back, wasn't converted or pays an aide.
- Whatever has been converted, a school's teaching time and its converted time add up to its allowance, and its aide time is at most the converted time at the year's ratio.
- A count earns the fewest classes that seat each band at the year's class size, or the minimum. A school holds exactly that, unless the limit protects more. A recount adds the students and the date that it's given.
- A withdrawal removes just the recount that it names, which is the latest, and leaves the conversions and grants as they were. The date for `recount_in_use`, or for a projection that's too small, is the first on which the remaining counts fall short.
- In a head-count report, `gain` or `cut` is the difference between the posts held and those projected, and `protected` is the posts held beyond those earned.
- `students_for_next_post` would raise the allowance, and no fewer students would. That's so for each band, and for the count's bands together. It ignores a band's limit of 100,000 students.
- A balance has a list for teaching, for each aide role and for each grant. Each covers just the year's dates, with the right `allowed`, `assigned`, `vacant`, `over`, `on_leave` and `uncovered` for each date.
- When a principal reads an allotment, a balance, a head count, or a school's or an employee's assignments, neither the reply nor a refusal depends on another school's allotment or assignments (src/privacy.stet).
- The permission that can remove an admin goes only to an admin whose account has the name in the settings, and never for their own account. That the library refuses the removal without it is only tested.

**Only tested**
- Reading requests, and saving and sending the answers. That includes that a hire is saved with the school, role, fund, time and dates that were sent.
- That extending a leave takes its covers along, and that ending a leave or an assignment keeps the covers up to that day. The proofs rule out too much cover, but not too little.
- That a valid request is accepted. Hires, leaves, covers, extensions, endings, cancellations, conversions, new projections, recounts, withdrawals and balances are compared with a plain model.
- That nobody covers their own leave, which reason a refused leave, cover or extension is given, which substitute and date a refused extension names, that it saves nothing, and that a leave is ended on the day that was sent.
- The yearly limits on a school's and an employee's assignments, and which of them a refusal names.
- That data from before the employee's limit was yearly still opens, and can be changed and given leaves and covers (test/upgrade.py).
- That with two years at once, no change to one shows in the other (src/two_years.tests).
- That a principal's lists, and the replies to their writes, don't depend on other schools, beyond what NOTES.md says a refused hire or extension tells (src/privacy.tests). A reply's timing isn't hidden, and can show roughly how many assignments an employee has elsewhere.
- That no code from before an admin's removal works after it, and that nothing else voids another account's code.
- Accounts, races, and crashes and disk faults during a hire, or the ending or extension of a leave.
- One school at all of its limits at once (test/largest.py), where the slowest request takes about 0.1 s.
- That hires, balances and funds stay quick with 600,000 assignments from an earlier year (slow/history.py, which the gate doesn't run).
- That other employees' earlier years add little to a school's requests (slow/split_hires.py, which the gate doesn't run either). Where ten schools share 2,400 substitutes, a hire with a cover or an ordinary part at each takes 0.05 to 0.2 s, and a request about one of the schools at most about 0.02 s. With 4.3 million earlier assignments among those substitutes, that's less than twice as long as with none. The time grows with the staff that each of a hire's schools has that year.
- That for an employee with 30 earlier years of 1,000 assignments, a hire or an ending takes 0.1 to 0.2 s, and their school's balance about 0.01 s (also slow/history.py). A change saves the employee's whole history, so its time grows in step with that. By estimate, the store's 64 MiB for a change would be reached after some 300 such years.
- That a hire takes about 0.3 s at a school whose 5,000 assignments nearly all have 50 leaves, and that removing 4,999 substitutes' covers takes about 0.03 s (slow/leaves.py, also outside the gate). Ending or canceling a leave saves the whole history of each substitute whose cover changes, which takes about 0.25 s for 180 with 1,000 assignments each. By hand, 600 of those took 0.6 s. The store allows a change about a second and 64 MiB, so it would refuse a much larger one whole, and some of the covers would have to be canceled first.
- That an extension with the most covers, 100, takes about as long as ending them (both slow scripts). On a machine about half as fast as the one above, that's 0.04 s at the school with the most leaves, 0.3 s for substitutes with 1,000 assignments each, and 0.5 s for one with 30,000.
