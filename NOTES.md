# Notes

## Open questions

None.

## What must always hold

1. No employee is assigned more than full time on any date, across all schools, however many years they have worked. Held posts and covers both count.
2. Restricted positions pay only for eligible roles.
3. Converting positions back and forth never creates extra ones.
4. A recount never cuts a school by more than the district's protected limit. That's also so among the counts that remain when one is withdrawn.
5. No hire, conversion, grant or new projection takes a school over its allowance on any date.
6. Withdrawing a recount never leaves a school using more posts than its remaining counts ever gave it.
7. On every date, a leave's covers add up to no more than the leave, and the leave is no more than its assignment. No cover outlasts its leave, and no leave its assignment.
8. A cover always has the held assignment's school, role and fund.
9. Leave and cover never create a position or give one up, so no change to them, including an extension, changes a school's `allowed`, `assigned`, `vacant` or `over`.
10. A principal sees and changes only their own schools, and only the district office sets allowances.
11. Only the admin whom the settings name can remove an admin.
12. Once an admin is removed, no invitation code from before then works.

## Other rules

- A part-filled class earns a whole post. A school with no students still gets the minimum.
- Teaching posts pay for the role `teacher`. Any other role is paid by aide time that was converted for that role, or by a restricted fund. Restricted positions can't be converted, and aren't changed by a recount.
- Aide time is rounded down to a hundredth, from the day's total of converted time.
- The protected limit is for the year, in whole posts. It's measured from the most posts that any of the school's counts gave, even one of the same date.
- On a date when a school is over its teaching allowance, it can't hire from its teaching posts or fill aide time, though its balance shows unfilled aide time as vacant. It can still end assignments, convert back, use restricted funds, add leaves and covers, and extend them.
- A recount applies from its `first_day`, which can't be before the last recount's. It has to name each band that the last count did.
- Once a recount is withdrawn, it's as if it had never been entered. A withdrawal isn't a recount, so it may take back more than the protected limit. It changes no assignment, conversion or grant, so the school may show as over.
- A recount's withdrawal is refused if, on any date, the teachers paid from the school's teaching posts and its converted time add up to more than the most posts that any remaining count gave. The projection is one of those counts.
- `students_for_next_post` is for a post beyond those that the school holds, so it first has to outgrow its minimum and earn back its protected posts. It counts only the school's own bands, which are those of its last count, even with 0 students.
- An allotment can be withdrawn only while the school has no assignment, conversion or recount for that year. That removes the school's grants too.
- A new projection may name other bands than the old one. At a school that has a recount, it gets `allotment_in_use` before its bands are checked.
- Sending a policy that's in use again, unchanged, is accepted, and keeps the saved order of its bands and roles.
- An assignment lies within one year.
- A new leave is refused for the first of these that applies: `is_cover`, `bad_dates`, `over_assignment`, `leave_overlaps`, `too_many`. An `fte` above 1 gets `over_assignment` too. Only the leaves that an assignment still has count toward its 50.
- A yearly limit refuses a cover with `too_many` after its leave and dates are checked, and before `wrong_cover`.
- An extension takes along every cover whose last day is the leave's, whether it was hired to that day or later ended on it. It doesn't bring back a cover that was removed when the leave was shortened.
- In a split hire, every part's leave and dates are checked before any part gets a 409.
- Today's date plays no part, so past dates can be entered, extended, ended and canceled like any others.
- Any principal can list the district's employees and hire any of them. Of an employee's work at other schools, they learn only what a refused hire or extension says: how much of the employee's time is free on a date, or that they have reached the year's limit of assignments.
- An employee's list has every year's assignments, in the order in which they were made. Their earlier years mustn't make this year's work slow, including other employees' hires at their schools.
- Schools, employees, years and funds are never deleted. Their codes, and those of roles and bands, are 1 to 40 lower-case letters, digits, `-` or `_`.
- There's no password reset. The admin removes the account and invites the person again, and the office lists them at their schools again.
- If the running server's `ADMIN_NAME` is unset, or names an account that isn't an admin, nobody may remove an admin.
- No number of invitations stops an admin from being removed.
- Inviting a name again before it has joined replaces its code and rank, and keeps its schools.
- A year has at most 731 days, 50 bands and 10 aide roles, and a band at most 100,000 students. A hire has at most 10 parts. An employee's assignments have no limit over the years.
- A hire that's refused with `too_many` says whether the school or the employee has reached its limit. If both have, it names the school, even if that's the school of a later part.
