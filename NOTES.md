# Notes

## Open questions

- **May a mistaken recount be undone?** The spec says that a recount never cuts more than the protected limit, so here it can't be. A count that's far too high raises the school's allowance for the rest of the year, less the limit, even if it's corrected for the same date. One that's dated too late blocks any recount before that date. The office can preview a recount first.
- **Is the protected limit for each recount, or for the year?** Here it's for the year, and is measured from the most posts that the school has held in it, so that several recounts can't add up to a larger cut. It's a number of whole posts, and not a percentage.
- **What happens to staff whose posts a recount cuts?** Here nobody is removed. The school shows as over its allowance, and can't hire from its teaching posts on those dates until it's back within it.
- **Should a balance show aide time as vacant while it can't be filled?** Here it does, in a school that's over its teaching allowance, since converting that time back is a way out. The alternative is to show none until the school is back within its allowance.
- **Will substitutes be entered a day at a time?** Here an employee has at most 1,000 assignments, across all schools and years. A daily substitute reaches that in their sixth year, and one principal can use it up in 100 requests. No school can then hire them until some are canceled. The alternative is a limit for each school and year, for which assignments would have to be stored by year.
- **Should an admin who leaves be removable?** Here the server's settings can add another admin, but neither can remove the other, so hand the account over and change its password. The alternative is to let the admin whom the settings name remove the others.
- **Should `students_for_next_post` count grade bands that a school doesn't have?** Here it doesn't, though one student in a new band would open a class. A band that was counted with 0 students does count.

## What must always hold

1. No employee is assigned more than full time on any date, across all schools.
2. Restricted positions pay only for eligible roles.
3. Converting positions back and forth never creates extra ones.
4. A recount never cuts a school by more than the district's protected limit.
5. No hire or conversion takes a school over its allowance on any date.
6. A principal sees and changes only their own schools, and only the district office sets allowances.

## Other rules

- Each grade band earns a whole post for each class, even a part-filled one. A school with no students still gets the minimum.
- Teaching posts pay for the role `teacher`. Any other role is paid by aide time that was converted for that role, or by a restricted fund. Restricted positions can't be converted, last the whole year, and aren't changed by a recount.
- Aide time is rounded down to a hundredth, from the day's total of converted time.
- A school that's over its teaching allowance on a date can't fill aide time on that date either, though its balance shows it as vacant. It can still end assignments, convert back and use restricted funds.
- A recount applies from its `first_day`, which can't be before the last recount's. It has to name each band that the last count did.
- `students_for_next_post` is for a post beyond those that the school holds, so it first has to outgrow its minimum and earn back its protected posts. The new students join only bands that the school's last count had.
- A projection can be replaced or withdrawn, with no protected limit, only while the school has no assignment, conversion or recount for that year. Withdrawing it removes the school's grants too.
- A year's policy can't change while any school has an allotment for it. Sending the same policy again is accepted, and keeps the saved order of its bands and roles. Years can't overlap, and an assignment lies within one.
- A grant can't be lowered below what's assigned from it.
- Today's date plays no part, so past dates can be entered, ended and canceled like any others.
- Any principal can list the district's employees and hire any of them. They see only their own schools' assignments, though a refused hire says how much of the employee's time is free, or that they have reached 1,000 assignments.
- Schools, employees, years and funds are never deleted. Their codes, and those of roles and bands, are 1 to 40 lower-case letters, digits, `-` or `_`.
- There's no password reset. The admin removes the account and invites the person again, and the office lists them at their schools again.
- Inviting a name again before it has joined replaces its code and rank, and keeps its schools.
- A year has at most 731 days, 50 bands and 10 aide roles, and a band at most 100,000 students. Each year, a school has at most 5,000 assignments, 100 grants and 100 counts. An employee has at most 1,000 assignments in all, and a hire at most 10 parts.
