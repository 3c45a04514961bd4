# Reviews

## 2027-01-08, at 5039197

**No bug found.** All of this was tried on the built server:
- 105,000 random hires, covers, leaves, extensions, endings, conversions, grants, recounts and withdrawals, with 61 kills and restarts. Every refusal, roster, balance and overall `students_for_next_post` matched a separately written model.
- Odd amounts, dates, names, paths and cursors, and repeated or unknown JSON fields. A stranger and another school's principal, replaced invitations, and replaced admins.
- An extension racing another school's hire of its substitute, 150 times, and four callers sending one idempotency key at once. Each time, just one change was saved.
- Twelve kills during extensions with 100 covers. No answered change was lost, and no leave was parted from its covers.
- A school with 5,000 assignments, a second server on the same data, data reached by a link, and a journal cut in half. After a clean stop, the store refuses that journal. After a kill, it logs a torn end and starts with what's left.

### For the owner to decide

Each of these was seen, and follows the written rules, but could hurt a user. They use README.md's policy, and the likeliest to matter come first.

1. **A mistyped projection sticks after the first hire.** Project 1100 and 95 students for 110 and 95, and hire one teacher. The right projection then gets 409 `allotment_in_use`, and a recount leaves 58 posts where 10 are earned. The only way back is to cancel every assignment. Should it be mendable, as a mistyped recount is?
2. **At a school that's over, an ending with the wrong date can't be undone.** Oak has ten teachers, and is cut to nine posts. End one on 2028-01-31 by mistake, and hiring them again from 2028-02-01 gets 409 `over_allowance`.
3. **Someone who is on leave can be a substitute on the same dates.** Two half-time teachers each take all of their time as leave from 2028-01-10 to 2028-03-31. Each is accepted as the other's cover, and the balance shows `uncovered` 0.00.
4. **A busy substitute blocks a whole extension, and isn't named** (NOTES.md's open question). `s1` and `s2` each cover half of a leave at Oak, and Elm hires `s2` full-time from 2028-04-10. Extending to 2028-04-28 gets "a substitute has only 0.00 free on 2028-04-10". Oak's principal can't see Elm's hire, so has to find out which by trial. README.md's way round works, but shows `s2`'s real last day as uncovered until they're hired again for it.
5. **A removed admin can come back by an invitation that they made.** After the removal, their unused `office` code still joined, logged in and saved an employee. Step 4 of "Replacing an admin" only has you remove those that you don't recognize, and this one could have a real colleague's name.
6. **Daily substitutes can use up a large school's 5,000 assignments.** With 300 teachers and 27 one-day covers a day, a cover gets 409 `too_many` on the 175th day. One principal can likewise use up an employee's 1,000 in 100 requests, and another school's hire is then refused.
7. **Refused hires show when an employee works elsewhere,** as well as how much, as in "only 0.40 free on 2027-11-03". They don't show the school.
8. **A huge leave can't be canceled in one step,** as README.md warns. With 1,299 substitutes who have 1,000 earlier assignments each, it gets 413 `over_memory` and changes nothing. That's a request's 256 MiB, a limit that README.md doesn't name.
