# Notes

## Open questions
None.

## Rules that must always hold
1. My department's total is exactly the sum of its members' usage there, and my show's total is the
   sum of its departments'. Those who have left still count.
2. A job that the workstation's owner killed costs me nothing.
3. Advancing a week, or any number of days, at once gives the same as advancing one day at a time,
   even while allowances fall.
4. I pay for each finished job exactly once. What a boost covered is collected in full, and never
   before its deadline, as extended, has passed.
5. If I keep to each day's nightly share, I am never throttled and never owe, however the studio
   changes. Nor is my team, if we all do. Lending my machine never counts against me, apart from the
   exception below.
6. If my team stops rendering, and nothing more changes, it recovers on the very day that it was
   told.
7. A boost lends only to those under its holder who haven't left, and no more than was granted. An
   extension gives it more time and never more units, though it may change who gets a shared boost's
   units.
8. Neither a change nor an extension rewrites the past. Earlier days' reports stay the same, and
   making one alters nobody's usage, credit or debt. Once a log has a job, noting a valid change for
   a later day than all its events never alters the report that I get without `--on`.
9. An extension never brings a repayment forward. If nobody renders after it, everyone owes at least
   as much on every day as they would without it.

**The exception to rule 5,** which the owner has accepted. Credit is spent before a shared boost, so
a lender borrows less. But if colleagues draw on the same boosts, and those boosts' loans are repaid
apart, that can move the lender's loan to another boost. They then repay on other days, and can be
throttled on one of those where they otherwise wouldn't be. The difference can be as large as the
loan.

## Other rules
These are the ones that neither SPEC.md nor README.md gives.

- Allowances start as if the studio had always been as its file says, so editing that file rejudges
  the whole log.
- `fade_percent` is 1 to 100, `reward_percent` is 0 to 100, and `repay_days` is 1 to 3,650. A share
  is at most 4,294,967,295, and the capacity 92,233,720,368,547,758.
- A share may be 0, and isn't the same as having left. A nightly share is rounded down before its
  allowance is worked out, so less than one unit a night gives no allowance.
- Each show, department and person is judged by its own totals and allowance, so a team can be
  throttled when none of its members is. While allowances fall, the members' can add up to more than
  the team's.
- A day's events count in full on that day, and first fade on the next.
- Lending isn't checked against jobs, and an event that is listed twice counts twice.
- A boost doesn't lower usage that's already there, so a throttle comes back once it's used up.
  What's left of it after its deadline lapses, and what it lent is repaid without interest.
- A team's boost covers those who join after it was granted. A leaver's own stays open, and covers
  them again if they're back by its deadline.
- The day of a debt's last instalment still counts as repaying.
- One bad event stops the report, even a change after the report's day. But events after an `--on`
  day only have to be well formed. They aren't checked against the studio, and nor is the name in a
  `join`, or an empty `who` in a job, lending or boost.
- A log that repeats the column `date`, `event`, `who`, `units` or `deadline` is refused. Any other
  columns are ignored, whatever their names.
- A log with no events needs `--on`.
