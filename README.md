# Fading Render Usage

This program keeps overnight rendering fair in a film studio whose artists render on each other's
idle workstations. You give it the shows, departments and people with their agreed shares, and a log
of what they rendered and lent. It tells you who is in credit, who should be throttled, and on which
day they would recover if they stopped rendering.

Old usage fades day by day, and lending a workstation earns credit. A team with a deadline can be
given a *boost*, which lets it borrow now and repay afterward. Shares, people and the capacity can
change on any date, without rejudging the past.

It's a library, with a small command that drives it. It only reports, and throttles no jobs itself.

## Getting a report

From this folder, build the command and run it on the example's studio and log:

    stet build src/render-usage/main.stet -o tmp/render-usage
    tmp/render-usage example/studio.json example/events.csv

The second line prints this report:

    Standings on 2027-01-08

    who         tier        usage  credit  allowance   owed  recovers
    aurora      throttled  21,060       0     20,000  2,100  2027-01-09
      lighting  throttled  15,660       0     10,000      0  2027-01-11
        ann     throttled  15,200       0      5,000      0  2027-01-13
        bo      normal        460       0      5,000      0
      fx        repaying    5,400       0     10,000  2,100
        ann     normal        300       0      2,500      0
        cy      repaying    5,100       0      7,500  2,100
    brine       in credit     960   2,240     10,000      0
      comp      in credit     960   2,240     10,000      0
        dee     boosted       960       0      5,000      0
        eli     in credit       0   2,240      5,000      0

Each row is a show, a department or a person, and a team's usage, credit and debt are the sums of
its members'. Amounts are in whole units of your choice, such as core-minutes.

| Column | What it means |
|-|-|
| who | Departments are indented under their show, and people under their department. |
| tier | This is the service that they should get today, from the table below. |
| usage | This is what they have rendered, less what has faded and what they still owe. |
| credit | This is their reward for lending workstations. It fades too. |
| allowance | Their usage, less their credit, can be this high before they're throttled. |
| owed | They borrowed this under a boost, and it's still to be added to their usage. |
| recovers | If they're throttled and render nothing more, the throttle ends on this day. |

Each show, department and person has the first tier that applies to it:

| Tier | When it applies |
|-|-|
| left | It has left, and hasn't joined again. |
| boosted | It, or a team it's in, has a boost with units left. |
| throttled | Its usage, less its credit, is above its allowance. |
| repaying | A boost is being collected back from it, or from one of its members. |
| in credit | Its credit is above its usage. |
| normal | None of the others applies. |

So ann is throttled in lighting, because her 15,200 is above her allowance of 5,000. If she stops
rendering there, she recovers on the 13th. Her work in fx is counted separately.

The recovery day allows for repayments that are still to come, and for an allowance that's falling.
If a later repayment would throttle someone again, the column adds the day that they recover
`for good`.

The report is of the day of the log's latest job, lending, boost or extension. To choose another
day, give `--on`:

    tmp/render-usage example/studio.json example/events.csv --on 2027-01-15

## Writing the two files

[The studio's file](example/studio.json) says how things start. It has a policy, and a tree of
shows, departments and people with their shares.

[The log](example/events.csv) says what has happened since. It's a CSV file with the columns `date`,
`event`, `who`, `units` and `deadline`, and its lines may be in any order of date. Give `-` as its
name to read it from standard input. These are the kinds of event:

| `event` | `who` | `units` |
|-|-|-|
| `job` | show/department/person | What a finished job used |
| `killed` | show/department/person | What a job used before the workstation's owner killed it |
| `lent` | show/department/person | What others rendered on this person's workstation |
| `boost` | a show, show/department or show/department/person | What may be borrowed through the `deadline` |
| `extend` | a boost's holder | Empty. The `deadline` is the new one |
| `share` | a show, department or person, as for a boost | The new share |
| `join` | the same | Its share |
| `leave` | the same | Empty |
| `capacity` | empty | The new nightly capacity |

The last four are *changes*, and count from their date on. Added to the example's log, these lines
move ann from lighting to comp:

    2027-01-09,leave,aurora/lighting/ann,,
    2027-01-09,join,brine/comp/ann,1,

This one extends fx's boost from the 6th to the 10th:

    2027-01-06,extend,aurora/fx,,2027-01-10

## Advice

- **Use a boost for a short rush.** Raising a share or the capacity for one day lifts allowances for
  weeks, because they come back down only gradually.
- **Date a `leave` the day after the last job.** A leaver's share is 0 for the whole day that they
  leave, so a job on that day can throttle their team. Their usage and debt stay with the old team,
  even if they join another.
- **Choose a small unit,** since small amounts round away. By default, lending 10 units at once
  earns a credit of 5, but lending 1 unit ten times earns nothing.
- **Check the years.** No event or call shortens a deadline, so a mistyped one puts off repayment
  for years. A job with a mistyped year can become the report's day, when everything else has faded,
  and only the report's heading shows it.

## The fine print

### How the command reads its files

A name can't be empty, hold a `/`, or begin or end with a space or a tab, and siblings can't have
the same one. Names are otherwise compared exactly, so other look-alikes aren't caught, such as
`Ann` beside `ann`, a doubled or no-break space, or an accent that's encoded in another way.

A day's changes are applied first, then its boosts, extensions and lending, and then its jobs, each
in the log's order. So a boost or an extension on the day that its holder leaves is refused.

A change may only be planned, so it sets the report's day only if the log has nothing but changes.
Then the report is of the latest one. A change after the report's day doesn't count in it, even
toward recovery days. The command then gives the earliest such date on standard error, and still
exits with 0. For ann's move above, it says:

    render-usage: changes from 2027-01-09 on aren't counted

The command exits with 1 for a mistake in a file, with 2 for a wrong option or an unreadable file,
and with 3 if output was lost.

### How it counts

Every division rounds down.

- **Shares** divide `nightly_capacity` among the shows, then their departments, then their people.
  Someone in two departments has a separate share and total in each. After a change, they're divided
  afresh.
- **Fading** takes `fade_percent` (10 by default) off each person's usage and credit every day.
  Their usage and their *balance* (usage less credit) are rounded toward 0, and their credit is the
  difference.
- **The allowance** is where rendering one's share every night levels off: the nightly share × 100 ÷
  `fade_percent`. A raise counts at once, but a cut comes in gradually, since the allowance is never
  less than yesterday's, faded by a day, plus the nightly share.
- **A newcomer** starts empty, with no allowance from yesterday, and is listed after its siblings.
  Whoever left can join again, and gets back their place, totals and allowance. A returning team's
  members each have to join again.
- **A leaver's** share becomes 0, and everyone in a leaving team leaves too. Their totals go on
  fading and their debts are collected, and all of it still counts in their teams. So do their late
  jobs and lending, but no boost covers them.
- **Lending** earns `reward_percent` (50 by default) of the units lent, as credit.
- **A boost** covers the part of a job that would take its submitter above their allowance. That
  part is *owed*, and doesn't fade. From the day after the deadline it's added to their usage, in
  even instalments over `repay_days` (7 by default). Any odd units go one each to the last days.
- **An extension** gives its deadline to each boost of exactly that holder whose own hasn't passed
  and is earlier, and is refused if there's none. It adds no units. It's still the same boost, so
  what it has already lent is collected from the day after the new deadline, even from a leaver.
- **A person's loans are joined,** and repaid as one, only if their boosts were granted with one
  deadline, and every extension that moved one also moved the others. Other loans are repaid apart,
  each in its own instalments, even when their deadlines have become the same.

## The library

Another project adds it with `stet add DIR studio/render_usage`, and then imports
`studio/render_usage`. render_usage.stet lists all that it offers.

It reads no files and no clock. Build a `Studio` from a `Plan` (src/studio.stet), tell a `Ledger`
what happens (src/ledger.stet), and ask for all the `standings` or the `standing_of` one path
(src/standing.stet). Days are numbered as by `time.Date.day_number`.

A ledger's `set_share`, `join`, `leave` and `set_capacity` change its studio as they're called. Jobs
that are already recorded stay as they were charged, so make a day's changes before its jobs.
`extend_boosts` extends a holder's boosts as it's called.

```stet
import render_usage { Department, Ledger, Person, Plan, Policy, Show, Studio, standing_of }

test "a team is told when it would recover" {
  fx = Department { name: "fx", share: 1, people: [Person { name: "ann", share: 1 }] }
  shows: List<Show> = [Show { name: "aurora", share: 1, departments: [fx] }]
  plan = Plan { policy: Policy { nightly_capacity: 100 }, shows }

  var ledger = Ledger.new(Studio.new(plan), today: 0)
  ledger.record_job("aurora/fx/ann", 2000, :finished)
  expect standing_of(ledger, "aurora/fx").recovery?.first_day == 7

  ledger.advance(7)
  expect standing_of(ledger, "aurora/fx").tier == :normal
}
```

## What's proved, and what's tested

A proved rule holds for every possible input, and `stet prove --thorough` checks those. A tested one
has been tried on examples and generated inputs, and `stet test --thorough --scripts` runs those.
The library's main rules are proved, and the command is only tested.

### What's proved

These rules are proved of the library, for every call that returns.

- **The tree.** A new studio has exactly its plan's shows, departments and people, with their
  shares. Whatever has changed since, each has its slice of the capacity. Everyone has an account of
  their own in each of their departments, which is counted once there and once in its show. No name
  in it begins or ends with a space or a tab.
- **Standings.** Every show, department and person has one. Its usage, credit and debt are the sums
  of its own people's, and its allowance and tier are the ones described above. It lists its members
  in the plan's order, and then in the order that they first joined.
- **What's accepted.** Each of these calls is accepted exactly when it meets its conditions. A
  refused call gives a true reason, and changes nothing.
  - A job or lending has to name a person who is or was in the studio, and keep the studio's
    lifetime usage or credit within 2^63 − 1.
  - A boost needs a holder who's present, and a deadline that hasn't passed.
  - An extension needs a holder who's present and has a boost of their own, even a used-up one,
    whose deadline is earlier and hasn't passed.
  - A share or a leave has to name someone who's present.
  - A join needs a name that isn't empty, has no space or tab at either end, and isn't already
    present in that team. Unless it's a show, it has to join a show or a department that's present.
- **Changes.** A change does what's described above and no more. It alters nobody's usage, credit or
  debt, no boost, and nobody's allowance of yesterday.
- **Jobs.** A finished job adds exactly its units to its submitter's usage and debt together, and
  changes nobody else's. A killed job changes nothing.
- **Boosts.** Granting one changes nobody's usage, credit or debt. It lends only to those under its
  holder who haven't left, only through its deadline, and in all no more than was granted. Boosts
  cover as much as they can of the part of a job that's above the allowance, earliest deadline first
  and then oldest. The submitter owes what they lend. None of it is collected through that boost's
  deadline, as extended, and all of it is collected in the `repay_days` that follow.
- **Extensions.** The holder's boosts with an earlier deadline get the new one, and so does what's
  owed for them. They keep their units and their place in the order of granting. Other boosts and
  loans keep their deadlines. Nobody's usage, credit, total debt or allowance changes, nor how much
  they can borrow that day. No repayment comes forward: if only time passes, every show, department
  and person owes at least as much on every day as they would without the extension.
- **Days.** Advancing any number of days at once gives the same ledger as advancing them one by one,
  even while allowances fall.
- **Nightly shares.** A person who keeps each day's finished jobs within their nightly share is
  never throttled and never owes anything, whatever anyone else does and however the studio changes.
  The same goes for a team whose people all do that. This holds from a new ledger, from first
  joining, or from any day begun with no debt and with usage no higher than yesterday's allowance,
  faded. The share is the one that now stands, so a cut after the day's jobs can put them over it. A
  leaver's is 0, so their last or late jobs can throttle their team.
- **Lending** adds its reward to the lender's credit, and changes nobody's usage or debt. If only
  time passes after it, it can't throttle anyone or put off their recovery. A smaller loan never has
  a larger instalment, and daily rounding never puts a lender behind.
- **Recovery.** Whoever is throttled is given a day. They're throttled until that day and not on it,
  whatever others do and however their allowance is falling. They're throttled on the eve of the
  `for good` day, and never from then on. This assumes that:
  - none of their people finishes a job or lends, even one who has left;
  - no new boost covers them, and no boost that any of their people is under is extended;
  - the studio changes no further.
- **Panics.** Recording a job or lending never panics, and nor does granting a boost.

### What's only tested

These rules of the library are only tested:

- A plan is refused only if two siblings have one name.
- A refusal quotes the right name.
- Loans are joined, or repaid apart, as described above.
- An extension still brings no repayment forward if lending, boosts, changes or other extensions
  follow it.
- Once a loan has been put off, it makes nobody count as repaying on its old days.
- A lender stays no worse off through their own later jobs. The test has nobody else rendering, and
  it can be false if colleagues share their boosts (see NOTES.md).

All that the command adds is only tested: reading the files, choosing the day, putting the log in
order and printing the report. So are the rules that a change or an extension leaves the reports of
earlier days as they were, and that a planned change leaves today's alone.

Besides examples, the library and the whole command are each compared with a plain model
(src/model.tests), on generated trees with uneven shares, and on generated histories and unsorted
logs with changes and extensions among them. Those start with up to 27 people, and have up to 24
random events. test/large.sh runs a million events: alone, with 5,000 changes, and with 1,000
extensions. test/many-loans.sh times reports with up to a million loans and ten years to repay.

Indexes and overflow are checked at run time in building or changing a studio, extending boosts,
advancing days and working out standings. Building a studio and advancing are proved to come to an
end. For changes, extensions and standings, that is only tested.

## How long it takes

A million events for 5,000 people take under a second and about 130 MB.

- With the slowest policy (1% fading and ten years to repay), everyone throttled and 200 loans each,
  they take about 4 seconds and 250 MB, or about 7 seconds if the log runs on daily for ten years.
- Someone's loans are gone through when they borrow, and on each day that one's instalment changes.
  So if only 270 people share those million loans, a new one each day for ten years, it's about 45
  seconds.
- A job above the allowance looks through the studio's open boosts, so with 10,000 open at once they
  take 6 to 10 seconds.
- Each change divides the whole studio's shares afresh, so 5,000 of them add about 0.2 seconds, and
  a million take 30 to 50.
- Each extension goes through the open boosts and its holder's people's loans. A million take 2 to 5
  seconds if 100 departments have a boost each, and 10,000 take about 2 with 10,000 boosts open. If
  everyone has 200 loans that are repaid apart, and all are extended daily, the report takes about
  10.
