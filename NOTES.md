# Notes

## Open questions

- **May a mistaken recount be undone?** The spec says that a recount never cuts more than the protected limit, so here it can't be. A count that's far too high raises the school's allowance for the rest of the year, less the limit. The office can preview a recount first.
- **Is the protected limit for each recount, or for the year?** Here it's for the year, and is measured from the most posts that the school has held in it, so that several recounts can't add up to a larger cut. It's a number of whole posts, and not a percentage.
- **What happens to staff whose posts a recount cuts?** Here nobody is removed. The school shows as over its allowance, and can't hire from its teaching posts on those dates until it's back within it.

## What must always hold

1. No employee is assigned more than full time on any date, across all schools.
2. Restricted positions pay only for eligible roles.
3. Converting positions back and forth never creates extra ones.
4. A recount never cuts a school by more than the district's protected limit.
5. No hire or conversion takes a school over its allowance on any date.
6. A principal sees and changes only their own schools, and only the district office sets allowances.
