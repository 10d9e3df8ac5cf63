# Notes

## Open questions
SPEC.md is a short brief. These are the choices that its owner is likeliest to want changed.

- **Is a share a slice of a fixed capacity, or of what everyone used?** Of a fixed nightly capacity.
  Otherwise a team could never recover by waiting, since everyone's usage fades alike.
- **Does a throttled team drag its members down?** No. Each show, department and person is judged by
  its own totals, so a careful artist doesn't pay for a colleague.
- **What is a boost?** A loan of units, for rendering beyond one's allowance. What was used is added
  back after the deadline, without interest, to the usage of whoever used it. The rest lapses.
- **Which tier has a team that is both repaying and over its allowance?** Throttled.
- **When has a team recovered, if a repayment will throttle it again?** Both days are reported: the
  first day it isn't throttled, and the day from which it stays that way.
- **Is lending checked against jobs?** No. The studio's figures are taken as given, and a job or a
  loan that is listed twice counts twice.

## Rules that must always hold
1. My department's total is exactly the sum of its members' usage there, and my show's total is the
   sum of its departments'.
2. A job that the workstation's owner killed costs me nothing.
3. Advancing a week, or any number of days, at once gives the same as advancing one day at a time.
4. I pay for each finished job exactly once. What a boost covered is collected in full, and never
   before its deadline has passed.
5. If I keep to my nightly share, I am never throttled. Lending my machine never counts against me.
6. If my team stops rendering, it recovers on the very day that it was told.
