# Reviews

The owner has since decided every question below. The first review's 1, 4 and 5 and the second's bug are mended, and the other rules stay. README.md and NOTES.md say what holds today.

## 2027-01-08, at 5039197

**No bug found.** All of this was tried on the built server:
- 105,000 random hires, covers, leaves, extensions, endings, conversions, grants, recounts and withdrawals, with 61 kills and restarts. Every refusal, roster, balance and overall `students_for_next_post` matched a separately written model.
- Odd amounts, dates, names, paths and cursors, and repeated or unknown JSON fields. A stranger and another school's principal, replaced invitations, and replaced admins.
- An extension racing another school's hire of its substitute, 150 times, and four callers sending one idempotency key at once. Each time, just one change was saved.
- Twelve kills during extensions with 100 covers. No answered change was lost, and no leave was parted from its covers.
- A school with 5,000 assignments, a second server on the same data, data reached by a link, and a journal cut in half. After a clean stop, the store refuses that journal. After a kill, it logs a torn end and starts with what's left.

### For the owner to decide

Each of these was seen, and follows the written rules, but could hurt a user. They use README.md's policy, and the likeliest to matter come first.

1. **A mistyped projection sticks after the first hire.** Project 1100 and 95 students for 110 and 95, and hire one teacher. The right projection then gets 409 `allotment_in_use`, and a recount leaves 58 posts where 10 are earned. The only way back is to cancel every assignment. Should it be mendable, as a mistyped recount is?
2. **At a school that's over, an ending with the wrong date can't be undone.** Oak has ten teachers, and is cut to nine posts. End one on 2028-01-31 by mistake, and hiring them again from 2028-02-01 gets 409 `over_allowance`.
3. **Someone who is on leave can be a substitute on the same dates.** Two half-time teachers each take all of their time as leave from 2028-01-10 to 2028-03-31. Each is accepted as the other's cover, and the balance shows `uncovered` 0.00.
4. **A busy substitute blocks a whole extension, and isn't named** (NOTES.md's open question). `s1` and `s2` each cover half of a leave at Oak, and Elm hires `s2` full-time from 2028-04-10. Extending to 2028-04-28 gets "a substitute has only 0.00 free on 2028-04-10". Oak's principal can't see Elm's hire, so has to find out which by trial. README.md's way round works, but shows `s2`'s real last day as uncovered until they're hired again for it.
5. **A removed admin can come back by an invitation that they made.** After the removal, their unused `office` code still joined, logged in and saved an employee. Step 4 of "Replacing an admin" only has you remove those that you don't recognize, and this one could have a real colleague's name.
6. **Daily substitutes can use up a large school's 5,000 assignments.** With 300 teachers and 27 one-day covers a day, a cover gets 409 `too_many` on the 175th day. One principal can likewise use up an employee's 1,000 in 100 requests, and another school's hire is then refused.
7. **Refused hires show when an employee works elsewhere,** as well as how much, as in "only 0.40 free on 2027-11-03". They don't show the school.
8. **A huge leave can't be canceled in one step,** as README.md warns. With 1,299 substitutes who have 1,000 earlier assignments each, it gets 413 `over_memory` and changes nothing. That's a request's 256 MiB, a limit that README.md doesn't name.

## 2027-01-08, a second review, at edf4c2e

**One bug found.** It takes a very large district, and loses no data. This review looked where the one above didn't, on the built server, and these were all right:
- Data from four earlier releases, each killed, with its sessions, invitations, idempotency keys and funds in use. On going back, the three from before leaves refuse to start, and harm nothing.
- Idempotency keys after a kill, from another caller, and after a principal has lost the school. Sessions after a logout or a new password, odd account names, and a removed name used again. The password, tokens and code that were searched for aren't in the log or the data.
- Every page of 2,000 schools and their head counts, 2,000 accounts, 450 funds and 50,000 employees, with years whose codes begin alike.
- Years at both ends of the calendar and of one day, and bodies that are empty or have the wrong content type.
- A limit on file size, 8,000 keyed conversions in 256 MB, and a conversion whose balance is 10 MB.
- 100 callers at once with a million earlier assignments. Each request succeeded within 3.4 s, and each hire was saved once.

### Bug: earlier years get a valid split hire of covers refused

**Input.** Use README.md's policy for each year from 2017 to 2027, and `STET_MEMORY=4G`.
1. Project ten schools, `c0` to `c9`, at 600 and 600 students for 2027.
2. Add 2,400 substitutes, each with a one-day assignment at each of the ten schools in 2027.
3. Give each substitute 180 one-day assignments in each of the ten earlier years, at any schools. That's 4.3 million in all, and takes about 20 minutes by hires of ten parts, with most substitutes at a school of their own.
4. At each of the ten schools, hire a full-time teacher with a one-day leave, from 2028-03-03 at `c0` to 2028-03-12 at `c9`.
5. As the admin, hire an employee who has no assignments, with ten parts like `{"school":"c0","role":"teacher","fte":1,"covers":"…"}`, one for each leave.

**Right answer.** 201, with ten covers. The hire is within every limit in NOTES.md, and none of README.md's reasons to refuse a cover applies. NOTES.md also says that an employee's "earlier years mustn't make this year's work slow". Without step 3, it gets 201 in 0.08 s.

**What it did.** After 1 s, it gave 422 `over_cpu`, "this needs more CPU time than a request's limit of 250 ms: nothing was saved, so ask for less at once". It did so on all five tries, three of them after a restart. The same covers are accepted one at a time, in 0.12 s each, and so are ten ordinary parts, in 0.8 s.

Where it starts depends on the machine. Here the hire took 0.3 s when 600 of the substitutes had their history, and 0.9 s when 1,500 had. It was refused from 1,800 on. That's about 300 ms for each million assignments, where README.md gives 15 to 60 ms for a school's requests.

### For the owner to decide

These are in addition to the eight above. Each was seen, and follows the written rules.

1. **A year can't be lengthened for snow days.** Once a school has an allotment, moving the year's `last_day` from 2028-06-09 to 2028-06-14 gets 409 `year_in_use`, and a hire for those days gets 400 `bad_dates`. Adding an aide role gets `year_in_use` too. To change either, every school's assignments, conversions, recounts and allotment have to be undone.
2. **One rightful hire makes a mistyped recount stick.** A school of 10 posts is recounted at 1100 and 95 for 130 and 95, and fills the 11th post that it really earned. Withdrawing the recount gets 409 `recount_in_use`, and entering the right one leaves 58 posts. That hire has to be canceled first, and made again afterwards.
3. **A mistyped employee code renames someone else.** `PUT /employees/t1` with a new person's name gets 200, and `t1`'s assignments are then under that name. The only sign is 200 in place of 201, and the old name is gone.
4. **A grant can't be stopped midyear.** With its only assignment ending on 2027-12-31, lowering it to 0 gets 409 `grant_in_use`, and a hire on it from 2028-01-01 is still accepted.
