# Fading Render Usage

A library, with a small command, for a studio whose artists render on each other's idle
workstations. It folds jobs into totals that fade day by day, rewards lending, and collects deadline
boosts back. It reports everyone's service tier, and the day a throttled team would recover if it
stopped rendering.

## The command

    stet build
    tmp/main example/studio.json example/events.csv

prints

    Standings on 2027-01-08

    who         tier        usage  credit  allowance   owed  recovers
    aurora      throttled  21,060       0     20,000  2,100  2027-01-09
      lighting  throttled  15,660       0     10,000      0  2027-01-11
        ann     throttled  15,200       0      5,000      0  2027-01-13
        bo      normal        460       0      5,000      0
      fx        repaying    5,400       0     10,000  2,100
        ann     normal        300       0      2,500      0
        cy      repaying    5,100       0      7,500  2,100
    brine       in credit     960   2,240     10,000      0
      comp      in credit     960   2,240     10,000      0
        dee     boosted       960       0      5,000      0
        eli     in credit       0   2,240      5,000      0

It reports the day of the latest event, or another with `--on 2027-01-15`. It exits with 1 for a
mistake in a file, 2 for a wrong option or an unreadable file, and 3 if output was lost.

[The studio](example/studio.json) is a policy, and a tree of shows, departments and people with
their shares. [The events](example/events.csv) may be in any order of date, and `-` reads them from
standard input.

| `event` | `who` | `units` |
|-|-|-|
| `job` | show/department/person | What a finished job used |
| `killed` | show/department/person | What a job used before the workstation's owner killed it |
| `lent` | show/department/person | What others rendered on this person's workstation |
| `boost` | a show, show/department or show/department/person | What may be borrowed through the `deadline` |

## How it counts

All amounts are whole units, such as core-minutes, and every division rounds down.

- **Shares** divide `nightly_capacity` among the shows, then their departments, then their people.
  Someone in two departments has a separate share and total in each.
- **Fading** takes `fade_percent` (10 by default) off each person's usage and credit every day.
- **The allowance** is where rendering one's share every night levels off: the nightly share × 100
  ÷ `fade_percent`.
- **Lending** earns `reward_percent` (50 by default) of the units lent, as credit.
- **A boost** covers the part of a job that would take its submitter above their allowance. That
  part is *owed*, and doesn't fade. From the day after the deadline it's added to their usage, in
  even instalments over `repay_days` (7 by default).

Each show, department and person has the first tier that applies to it:

| Tier | When |
|-|-|
| boosted | It, or a team it's in, has a boost with units left |
| throttled | Its usage, less its credit, is above its allowance |
| repaying | A boost is being collected back from it, or from one of its members |
| in credit | Its credit is above its usage |
| normal | Otherwise |

If a throttled team would recover and then go over again, as a later repayment can make it do, the
report adds the day it recovers `for good`.

## The library

It reads no files and no clock. Build a `Studio` from a `Plan` (src/studio.stet), tell a `Ledger`
what happens (src/ledger.stet), and ask for standings (src/standing.stet). Days are numbered as by
`time.Date.day_number`.

```stet
import ./ledger { Ledger }
import ./policy { Policy }
import ./standing
import ./studio { Department, Person, Plan, Show, Studio }

test "a team is told when it would recover" {
  fx = Department { name: "fx", share: 1, people: [Person { name: "ann", share: 1 }] }
  shows: List<Show> = [Show { name: "aurora", share: 1, departments: [fx] }]
  plan = Plan { policy: Policy { nightly_capacity: 100 }, shows }

  var ledger = Ledger.new(Studio.new(plan), today: 0)
  ledger.record_job("aurora/fx/ann", 2000, :finished)
  expect standing.of(ledger, "aurora/fx").recovery?.first_day == 7

  ledger.advance(7)
  expect standing.of(ledger, "aurora/fx").tier == :normal
}
```

## What's proved, and what's tested

Proved of the library, for every call that returns:

- A team's usage, credit and debt are the sums of those of the members in its standing.
- A killed job changes nothing in the ledger, and nor does a refused call.
- Advancing any number of days at once gives the same ledger as advancing them one by one.
- A finished job adds exactly its units to its submitter's usage and debt together, and changes
  nobody else's. None of a debt is collected through its deadline, and all of it has been by the
  end of its repayment days.
- Someone who is free of debt and within their allowance stays so through any day with one job of at
  most their nightly share, whatever boosts are open. Nobody within their allowance is throttled.
- Lending adds its reward to the lender's credit, and changes nobody's usage or debt.
- Whoever is throttled gets a forecast, and its two days are exact for the accounts that it was
  given. Picking out a team's accounts is only tested.

Only tested, by examples and, for the library, against a plain model on generated histories:
building the tree and dividing the shares, which jobs, lending and boosts are refused, which boost a
job draws on and on what terms, the tiers other than throttled, reading the files, and printing the
report.

Checked at run time: indexes and overflow. A job or lending is refused if the studio's lifetime usage
or credit would pass 2^63 − 1.

A million events for 5,000 people take about a second and 130 MB. With the slowest policy (1% fading
and ten years to repay) and everyone throttled, they take about 15 seconds.
