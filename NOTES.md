# Notes

## Open questions
None.

## Rules that must always hold
1. My department's total is exactly the sum of its members' usage there, and my show's total is the
   sum of its departments'. Those who have left still count.
2. A job that the workstation's owner killed costs me nothing.
3. Advancing a week, or any number of days, at once gives the same as advancing one day at a time,
   even while allowances fall.
4. I pay for each finished job exactly once. What a boost covered is collected in full, and never
   before its deadline, as extended, has passed.
5. If I keep to each day's nightly share, I am never throttled and never owe, however the studio
   changes. Nor is my team, if we all do. Lending my machine never counts against me, apart from the
   exception below.
6. If my team stops rendering, and nothing more changes, it recovers on the very day that it was
   told.
7. A boost lends no more than was granted, and only to those under its holder who haven't left.
8. A change to the studio never rewrites the past. Earlier days' reports stay the same, and making
   it alters nobody's usage, credit or debt. Once a log has a job, noting a valid change for a later
   day than all its events never alters the report that I get without `--on`.
9. An extension gives me more time, and never more units: no boost lends more than it was granted,
   though who gets a shared boost's units may change. It never brings a repayment forward. If nobody
   renders after it, everyone owes at least as much on every day as they would without it. Reports
   of the days before it stay the same.

**The exception to rule 5,** which the owner has accepted. Credit is spent before a shared boost, so
a lender borrows less. But if colleagues draw on the same boosts, and those boosts' loans are repaid
apart, that can move the lender's loan to another boost. They then repay on other days, and can be
throttled on one of those where they otherwise wouldn't be. The difference can be as large as the
loan.

## Other rules
- A share is a slice of the nightly capacity, and not of what everyone used.
- A day's nightly share is the one that now stands. So a library caller should make a day's changes
  before its jobs, or a cut can throttle someone who was within their share when they rendered.
- A share may be 0, and isn't the same as having left. A nightly share is rounded down before its
  allowance is worked out, so less than one unit a night gives no allowance.
- Each show, department and person is judged by its own totals, so a throttled team doesn't drag its
  members down.
- Lending isn't checked against jobs, and an event that is listed twice counts twice.
- The studio's file says how things start, so editing it rejudges the whole log. `share`, `join`,
  `leave` and `capacity` change the studio from their date on.
- An allowance is the larger of the nightly share × 100 ÷ `fade_percent`, and yesterday's allowance,
  faded, plus the nightly share. On the first day, yesterday's is the file's. A newcomer's is 0.
- While allowances fall, those of a team's members can add up to more than the team's.
- A newcomer starts empty, and is listed after its siblings. Whoever joins again gets back their
  place, totals and allowance. A returning team's members each have to join again.
- A leaver's share is 0, and so is that of everyone in a leaving team. They have the tier `left`,
  and their late jobs and lending still count.
- A leaver's boost stays open, and covers them again if they're back by its deadline. A team's boost
  covers those who join after it was granted.
- A `share`, `leave`, boost or extension needs someone who's present. A `join` needs someone who
  isn't, in a team that is. A job or lending needs someone who has joined by that day.
- Siblings can't have the same name.
- `fade_percent` is 1 to 100, `reward_percent` is 0 to 100, and `repay_days` is 1 to 3,650. A share
  is at most 4,294,967,295, and the capacity 92,233,720,368,547,758.
- A day's events count in full on that day, and first fade on the next.
- The command applies a day's changes first, then its boosts, extensions and lending, and then its
  jobs, each in the log's order. That decides who gets the last of a boost, and refuses a boost or
  an extension on the day that its holder leaves. The library applies each call as it's made.
- Of several boosts, the one with the earliest deadline is drawn on first, and then the one that was
  granted first, whether or not they've been extended.
- An extension moves each boost of exactly its holder whose deadline hasn't passed and is earlier,
  even one that's used up. One that would move none is refused.
- What those boosts have lent moves with them, even if the borrower has left. What the same people
  owe for other boosts stays where it was.
- A boost is repaid without interest, by whoever used it, and what's left of it lapses.
- A boost doesn't lower usage that's already there, so a throttle comes back once it's used up.
- The day of a debt's last instalment still counts as repaying.
- A forecast assumes no more lending, changes or extensions either. It includes the repayments that
  are still to come, and follows the allowance as it falls.
- One bad event stops the report. Without `--on`, so does a bad change after the report's day.
- Events after the `--on` day have to be well formed, but aren't checked against the studio. Nor is
  the name in a `join`, or an empty `who` in a job, lending or boost.
- Any other columns in a log are ignored, whatever their names. A log that repeats `date`, `event`,
  `who`, `units` or `deadline` is refused.
- A log with no events needs `--on`.
