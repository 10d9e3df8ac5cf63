# Reviews

## 2027-01-09, of b4a4a95
One bug, of speed. I found no wrong figure, panic or lost data.

### What I tried
- The built command against a model of my own, written from README.md and NOTES.md, on 6,000 random
  studios and shuffled logs. They had every kind of event, 18,000 extensions, tied deadlines and
  huge shares and units. Every report agreed, and so did the line of each of 254 refusals.
- On that model, 60,000 histories with and without extra lending, with one shared boost and any
  number of personal ones. The lender's balance was never the higher.
- Odd files: a byte-order mark, CR LF, blank lines, stray quotes, wrong cell counts, a repeated
  header, odd numbers and names, the years 0 and 9999, bad JSON, and a report piped back in.
- The library, from a test: the largest numbers, the calendar's end, and a week at once.
- A million events for 5,000 people, with several policies and patterns of boosts and extensions.

### Bug: with many loans and a long repayment, a report takes over a minute
- **Input.** 10 shows of 10 departments of 50 people, all with a share of 1. `nightly_capacity` is
  500,000, `fade_percent` 1 and `repay_days` 3,650. On each of 200 days from 2027-01-01, everyone
  has one job of 1,000. On each of the first 199, each show gets a boost of 10,000,000 whose
  deadline is that same day. So at most 10 boosts are open at once.
- **Right.** About 15 seconds, which README.md gives for a million events with this very policy and
  everyone throttled.
- **Seen.** 76 seconds. Without the 1,990 boosts, or with the default policy, it's 0.2.
- It's minor, since it needs a long repayment. A similar log with 5% fading and 365 days to repay
  took 7 seconds.

### For the owner to decide
Each of these follows README.md or NOTES.md, or is a fair choice, but could hurt someone. The studio
is the one in TICKET.md, and days are in January 2027.

1. **An extension can get someone throttled sooner.** On the 1st ann gets a boost of 3 through the
   3rd, and fx one of 4 through the 4th. She renders 1,007, and then her share of 100 every night.
   She's first throttled on the 8th. If her boost is extended to the 4th, on the 2nd, she's also
   throttled on the 5th, 6th and 7th. This is the second open question in NOTES.md, which doesn't
   mention a throttle. It sits badly with "an extension gives me more time".
2. **A mistyped extension can't be taken back, even for a boost that's used up.** ann borrows all of
   a boost of 700 through the 3rd, which is then extended to 2072 in place of 2027. Nothing is
   collected for 45 years, and the report shows no deadlines. A log can be edited, but no library
   call shortens a deadline. This follows from the first open question.
3. **A leaver's last job can throttle their team.** ann and bo each render 1,000 on the 1st. On the
   2nd ann renders her usual 100 and leaves, and bo renders his new share of 200. fx is throttled,
   with 2,100 against 2,000, since her share is 0 for that whole day. A library caller who cuts a
   share after the day's jobs can throttle someone in the same way.
4. **A team can be throttled when none of its members is.** On the 1st ann's share becomes 9, she
   renders 1,800 and bo 900. Both are within their allowances, and fx has 2,700 against 2,000. A
   boost of 1 for fx then keeps it boosted, since nobody draws on it.
5. **A repeated or cut log gives no warning.** A job that's listed twice counts twice, and a last
   line cut from `1500` to `15` counts as 15 if `units` is the last column. But an `extend` that's
   listed twice stops the whole report.
6. **One mistyped year hides every throttle.** Without `--on`, a job dated 2072 makes that the
   report's day, when all else has faded. Only the heading shows it.
7. **A trailing space makes a second person.** A `join` for `aurora/fx/ann ` is accepted, cuts ann's
   share, and prints a second row that looks like hers.
8. **Two extra columns with one name are refused,** as in `date,event,who,units,note,note`, though
   NOTES.md says that other columns are ignored. The message is clear.
9. **Extensions are slow when everyone has a boost.** Extending 5,000 personal boosts daily for 200
   days takes 40 seconds, in line with README.md. A log with 100,000 open boosts and no extensions
   took 4.3 seconds, against 3.8 before extensions were added.

The exception for lenders who share boosts is real, as NOTES.md describes it, and already accepted.

## 2027-01-09, of 008fe11
A second look at the same code, where the review above didn't go. I found no new bug. Its slow
report hasn't been fixed.

### What I tried
- The library as another project's package, against a model of my own, on 2,000 histories of 300
  calls in any order within a day. They had empty teams, shares of 0 and names that begin alike. All
  180,000 standings agreed, and so did the wording and the name in each of 300,000 refusals.
- 40,000 histories through the library, with and without one person's lending. Colleagues shared
  several boosts with one deadline, among personal boosts, extensions and changes. The lender was
  never worse off, so the exception in NOTES.md seems to be no wider than it says.
- Files reached through links and pipes, pipes that stall for minutes, a log replaced while it's
  read, a full disk, and both example files cut at every byte. Spreadsheet exports, odd dates, notes
  of several lines, misspelt settings, and control characters in names. Each gave the right report
  or a refusal, except that a log cut between lines reads as a shorter log.
- 200,000 people in one department, 50,000 shows, 50,000 joins, ten million jobs over ten years, and
  a million extensions of shows' boosts. Each took under 6 seconds, and the ten million took 1 GB.
- Library times with one argument changed: days at once or singly, a job's size, and a deadline's
  distance. None took a second.

### For the owner to decide
As above, each follows the documents, and the studio and the days are TICKET.md's.

1. **An extension can give someone a colleague's units.** On the 1st ann gets a boost of 500 through
   the 3rd, and fx one of 500 through the 6th. On the 2nd ann renders 1,500, bo 1,500, and ann 500.
   Each borrows 500, and ann is throttled. If her boost is extended to the 8th that morning, she
   draws on fx's first and borrows all 1,000, and bo is throttled in her place. The ticket asks for
   that order of drawing, but also for "more time, and never more units".
2. **A planned change in the log misleads the report.** ann renders 5,000 on the 1st. If the log
   also has cy leaving on the 31st, that becomes the report's day, and ann is normal. With `--on`,
   the forecast ignores the change. If bo's share is to become 9 on the 5th, the report of the 1st
   says that she recovers on the 17th, but she's throttled until the 30th.
3. **A raise for one day lasts for weeks.** After that job of 5,000, the capacity is 4,000 on the
   2nd and 400 again on the 3rd. ann's throttle is gone for good: her allowance is 9,100 on the 3rd,
   and still 1,419 on the 31st. A library caller can undo a mistyped raise only on the same day.
4. **Leaving sheds a throttle or a debt onto the old team.** After that job, ann moves to brine/comp
   on the 2nd. She's normal there at once, and fx is throttled until the 10th. If instead she
   borrows 7,000 of her own boost through the 3rd and then leaves, her repayments keep fx throttled
   until the 20th, though bo renders nothing. That boost can no longer be extended.
5. **Lending has no limit.** ann leaves on the 1st, and on the 2nd is said to lend 1,000,000, which
   is 2,500 nights of the whole studio. bo renders 400,000, and fx and aurora are in credit.
6. **Small amounts are rounded away.** Lending 1 unit 1,000 times earns nothing, and lending 1,000
   at once earns 500. With a capacity of 3, ann's allowance is 0, and a job of 1 throttles her. So
   the unit has to be small, and README.md doesn't warn of that.
7. **Nobody is told their nightly share.** Keeping to it is what makes them safe, but neither the
   report nor a `Standing` has it. While an allowance falls, it overstates the share: in 3, ann's
   9,100 suggests 910 a night, and her share is 100.
8. **Used-up boosts slow jobs down until their deadlines.** 5,000 people each get a boost of 500
   weekly for 28 weeks, and render 300 nightly for 172 days. That takes 35 seconds if all the boosts
   last until day 200, and 3 if each lasts a week.
