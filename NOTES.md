# Notes

## Open questions
SPEC.md is a short brief. These are the choices that its owner is likeliest to want changed.

- **Should credit be spent before a shared boost?** It is today, so a lender borrows less. But if
  colleagues draw on the same boosts, and those have different deadlines, that can move the lender's
  loan to another boost. They then repay on other days, and can be throttled on one of those where
  they otherwise wouldn't be, which falls short of rule 5. The difference can be as large as the
  loan. The alternative is for boosts to ignore credit. Rule 5 would then have no exception, but
  lenders would run up debt, and use up their team's boost, while they still had credit.
- **Is a share a slice of a fixed capacity, or of what everyone used?** Of a fixed nightly capacity.
  Otherwise a team could never recover by waiting, since everyone's usage fades alike.
- **Should a share of less than one unit a night give any allowance?** It gives none, since a share is
  rounded down before its allowance is worked out. So one unit throttles that person. Rounding only
  the allowance would avoid that, and so does metering in smaller units.
- **Does a throttled team drag its members down?** No. Each show, department and person is judged by
  its own totals, so a careful artist doesn't pay for a colleague.
- **What is a boost?** A loan of units, for rendering beyond one's allowance. What was used is added
  back after the deadline, without interest, to the usage of whoever used it. The rest lapses.
- **Which tier has a team that is both repaying and over its allowance?** Throttled.
- **When has a team recovered, if a repayment will throttle it again?** Both days are reported: the
  first day it isn't throttled, and the day from which it stays that way.
- **Is lending checked against jobs?** No. The studio's figures are taken as given, and an event
  that is listed twice counts twice.

## Rules that must always hold
1. My department's total is exactly the sum of its members' usage there, and my show's total is the
   sum of its departments'.
2. A job that the workstation's owner killed costs me nothing.
3. Advancing a week, or any number of days, at once gives the same as advancing one day at a time.
4. I pay for each finished job exactly once. What a boost covered is collected in full, and never
   before its deadline has passed.
5. If I keep to my nightly share, I am never throttled, and nor is my team if we all do. Lending my
   machine never counts against me, apart from the first open question.
6. If my team stops rendering, it recovers on the very day that it was told.
7. A boost lends no more than was granted, and only to those under its holder.

## Other rules
- A share may be 0, which gives an allowance of 0. Keep someone who has left in the tree that way,
  for as long as the log names them.
- The tree and the policy apply to the whole log. Changing a share rejudges the past.
- Names are compared exactly, spaces included. They can't be empty or hold a `/`, and siblings can't
  have the same one.
- `fade_percent` is 1 to 100, `reward_percent` is 0 to 100, and `repay_days` is 1 to 3,650.
- A day's events count in full on that day, and first fade on the next.
- The command applies a day's boosts and lending before its jobs. Jobs go in the log's order, which
  decides who gets the last of a boost. The library applies each call as it's made.
- Of several boosts, the one with the earliest deadline is drawn on first, and then the oldest.
- A boost doesn't lower usage that's already there, so a throttle comes back once it's used up.
- The day of a debt's last instalment still counts as repaying.
- A forecast assumes no more lending either, and includes the repayments that are still to come.
- One bad event stops the report. Events after the `--on` day have to be well formed, but aren't
  checked against the studio.
- Any other columns in a log are ignored.
- A log with no events needs `--on`.
