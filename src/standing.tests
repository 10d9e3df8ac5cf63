import ./fixtures { ann, bo, lighting, small_ledger, small_plan }
import ./studio { Studio }

test "a department counts only what its members used there" {
  var ledger = small_ledger()
  ledger.record_job(ann, 15, :finished)
  ledger.record_job(bo, 15, :finished)
  ledger.record_job("aurora/fx/ann", 500, :finished)
  expect of(ledger, lighting).totals.usage == 30
  expect all(ledger).map(show => show.totals.usage) == [530, 0]

  ledger.advance(1)
  expect of(ledger, lighting).totals.usage == 13 + 13  // Fading the 30 by itself would give 27.
}

test "throttling starts one unit above the allowance" {
  var ledger = small_ledger()
  ledger.record_job(ann, 1000, :finished)
  expect of(ledger, ann).tier == :normal
  ledger.record_job(ann, 1, :finished)
  expect of(ledger, ann).tier == :throttled
  expect of(ledger, lighting).tier == :normal
}

test "a throttled team doesn't throttle a careful member" {
  var ledger = small_ledger()
  ledger.record_job(ann, 5000, :finished)
  expect of(ledger, "aurora").tier == :throttled
  expect of(ledger, lighting).members.map(person => person.tier) == [:throttled, :normal]
}

test "rendering one's share every night is never throttled" {
  var ledger = small_ledger()
  for _ in 0..200 {
    ledger.record_job(ann, 100, :finished)
    expect of(ledger, ann).tier == :normal
    ledger.advance(1)
  }
}

test "a team that keeps to each day's share is never throttled, and never owes" {
  var ledger = small_ledger()
  ledger.grant_boost(lighting, each(0, 1_000_000), deadline: 500)
  for (capacity, share, nights) in [(400, 100, 90), (40, 10, 5), (4000, 1000, 90), (0, 0, 90)] {
    ledger.set_capacity(capacity)
    for _ in 0..nights {
      for person in [ann, bo] { ledger.record_job(person, share, :finished) }
      for path in [ann, bo, lighting, "aurora"] {
        expect of(ledger, path).tier != :throttled and of(ledger, path).totals.owed == 0
      }

      ledger.advance(1)
    }
  }
}

test "a cut after the day's jobs judges them by the new share" {
  var ledger = small_ledger()
  ledger.record_job(ann, 1000, :finished)
  ledger.advance(1)
  ledger.record_job(ann, 100, :finished)
  ledger.set_capacity(200)
  expect of(ledger, ann).allowance == 950 and of(ledger, ann).tier == :throttled
}

test "lending earns credit, which fades like usage" {
  var ledger = small_ledger()
  ledger.record_lending(bo, 201)
  expect of(ledger, bo).totals.credit == 100
  expect of(ledger, "aurora").tier == :in_credit
  ledger.advance(2)
  expect of(ledger, bo).totals.credit == 81
  ledger.record_job(bo, 81, :finished)
  expect of(ledger, bo).tier == :normal
}

test "one member's lending can lift a team's throttle, and leaves its usage alone" {
  var ledger = small_ledger()
  ledger.record_job(ann, 2100, :finished)
  expect of(ledger, lighting).tier == :throttled
  ledger.record_lending(bo, 200)
  expect of(ledger, lighting).tier == :normal
  expect of(ledger, lighting).totals.usage == 2100
  expect of(ledger, ann).tier == :throttled
}

test "a team is boosted through its deadline, repays for a week, and is then normal" {
  var ledger = small_ledger()
  ledger.grant_boost(lighting, 1000, deadline: 1)
  ledger.record_job(ann, 1700, :finished)
  expect [ann, bo, "aurora"].map(path => of(ledger, path).tier) == [:boosted, :boosted, :normal]

  var tiers = List<Tier>()
  for _ in 0..9 {
    ledger.advance(1)
    tiers.push(of(ledger, lighting).tier)
    expect of(ledger, bo).tier != :repaying
  }

  expect tiers == [Tier.boosted] + List.filled(7, Tier.repaying) + [Tier.normal]
}

test "extending a boost that's used up lifts no throttle, and puts off the relapse" {
  var ledger = small_ledger()
  ledger.grant_boost(lighting, 14_000, deadline: 30)
  ledger.record_job(ann, 15_100, :finished)
  before = of(ledger, ann)
  ledger.extend_boosts(lighting, 900)
  after = of(ledger, ann)
  expect after.tier == :throttled and after.totals == before.totals
  expect before.recovery == Recovery { first_day: 1, lasting_day: 60 }
  expect after.recovery == Recovery { first_day: 1, lasting_day: 930 }
}

test "a boost lifts a throttle until it's used up" {
  var ledger = small_ledger()
  ledger.record_job(ann, 3000, :finished)
  ledger.grant_boost(lighting, 100, deadline: 5)
  expect of(ledger, lighting).tier == :boosted
  ledger.record_job(ann, 100, :finished)
  expect of(ledger, lighting).tier == :throttled
  expect of(ledger, lighting).totals == Totals { usage: 3000, credit: 0, owed: 100 }
}

test "a team's boost leaves no debt with a member who keeps to their share" {
  var ledger = small_ledger()
  ledger.grant_boost(lighting, 1_000_000, deadline: 60)
  for day in 0..90 {
    ledger.record_job(bo, 100, :finished)
    expect of(ledger, bo).tier == if day <= 60 { :boosted } else { :normal }
    ledger.advance(1)
  }
}

test "a team that stops rendering recovers on the day it was told" {
  var ledger = small_ledger()
  ledger.record_job(ann, 2500, :finished)
  ledger.record_job(bo, 1500, :finished)
  expect of(ledger, lighting).recovery == Recovery { first_day: 7, lasting_day: 7 }
  ledger.advance(6)
  expect of(ledger, lighting).tier == :throttled
  ledger.advance(1)
  expect of(ledger, lighting).tier == :normal
}

test "a team with no members has no usage, and no share in its neighbor's boost" {
  var plan = small_plan()
  plan.shows[0].departments[1].people = []
  var ledger = Ledger.new(Studio.new(plan), today: 0)
  ledger.grant_boost(lighting, 10, deadline: 0)
  expect of(ledger, "aurora/fx").totals == Totals { usage: 0, credit: 0, owed: 0 }
  expect of(ledger, "aurora/fx").tier == :normal
}

test "a leaver is never throttled or boosted, and still counts in their team" {
  var ledger = small_ledger()
  ledger.record_job(ann, 5000, :finished)
  ledger.grant_boost(ann, each(0, 10), deadline: 9)
  ledger.leave(ann)
  expect of(ledger, ann).tier == :left and of(ledger, ann).recovery is none
  expect of(ledger, lighting).tier == :throttled and of(ledger, lighting).totals.usage == 5000
  expect of(ledger, bo).allowance == 2000 and of(ledger, "aurora/fx/ann").tier == :normal
}

test "a studio can be built from nothing by joining" {
  var ledger = Ledger.new(Studio.new(studio.Plan { ..small_plan(), shows: [] }), today: 0)
  ledger.join("aurora", 3)
  ledger.join("brine", 1)
  ledger.join(lighting, 2)
  ledger.join("brine/comp", 1)
  ledger.join("aurora/fx", 1)
  for person in ["brine/comp/cy", ann, "aurora/fx/ann", bo] { ledger.join(person, 1) }
  expect all(ledger) == all(small_ledger())
}

test "a move carries nothing over, and a team's boost covers its newcomer" {
  var ledger = small_ledger()
  ledger.record_job(bo, 5000, :finished)
  ledger.grant_boost("brine", 10, deadline: 0)
  ledger.leave(bo)
  ledger.join("brine/comp/bo", 1)
  moved = of(ledger, "brine/comp/bo")
  expect moved.totals == Totals { usage: 0, credit: 0, owed: 0 }
  expect moved.allowance == 500 and moved.tier == :boosted
  expect all(ledger).map(show => show.totals.usage) == [5000, 0]
}

test "the largest numbers are repaid and forecast without overflow" {
  var plan = small_plan()
  plan.policy.nightly_capacity = each(0, 92_233_720_368_547_758)
  plan.policy.fade_percent = 1
  plan.policy.reward_percent = 100
  plan.policy.repay_days = each(1, 3650)
  var ledger = Ledger.new(Studio.new(plan), today: 0)
  ledger.grant_boost(ann, each(1, Int.max_value()), deadline: 0)
  ledger.record_lending(each(ann, bo), Int.max_value())
  ledger.record_job(ann, Int.max_value(), :finished)
  totals = of(ledger, "aurora").totals
  expect totals.usage + totals.owed == Int.max_value()

  ledger.advance(1)
  if of(ledger, ann).recovery is some(days) { ledger.advance(days.lasting_day - 1) }
  expect of(ledger, ann).tier != :throttled
}

// Ann lends this much, and renders 4 units above her allowance under a boost that Bo then uses up.
// Four days later she renders up to her allowance again.
fn ann_after_lending(lent: Units) -> Standing {
  var ledger = small_ledger()
  ledger.record_lending(ann, lent)
  ledger.grant_boost(lighting, 10, deadline: 30)
  ledger.record_job(ann, 1004, :finished)
  ledger.record_job(bo, 1010, :finished)
  ledger.advance(4)
  ledger.record_job(ann, 344, :finished)
  of(ledger, ann)
}

test "credit that takes the place of a loan loses nothing to rounding" {
  without = ann_after_lending(0)
  expect without.totals == Totals { usage: 1000, credit: 0, owed: 4 } and without.tier == :normal
  lender = ann_after_lending(8)
  expect lender.totals == Totals { usage: 1001, credit: 1, owed: 0 } and lender.tier == :normal
}

test "a lender's smaller loan has no larger instalment" {
  var plan = small_plan()
  plan.policy.fade_percent = 100  // So Ann's allowance is 100, and each day starts afresh.
  var ledger = Ledger.new(Studio.new(plan), today: 0)
  ledger.record_lending(ann, each(0, 2))
  ledger.grant_boost(ann, 4, deadline: 0)
  ledger.record_job(ann, 104, :finished)
  ledger.advance(3)
  ledger.record_job(ann, 100, :finished)
  expect of(ledger, ann).tier == :repaying
}

// Ann and Bo share three boosts. If her credit covers her first job, he takes the earliest boost,
// and she takes the second. If not, she takes the first and the last, and he takes the second.
fn ann_after_sharing_boosts(lent: Units) -> Standing {
  var ledger = small_ledger()
  ledger.record_lending(ann, lent)
  for deadline in [0, 30, 60] { ledger.grant_boost(lighting, 1000, deadline) }
  ledger.record_job(ann, 2000, :finished)
  ledger.record_job(bo, 2000, :finished)
  ledger.record_job(ann, 1000, :finished)
  ledger.record_job(bo, 1000, :finished)  // This uses up whatever is left.
  ledger.advance(37)
  ledger.record_job(ann, 500, :finished)
  of(ledger, ann)
}

// This is the exception to rule 5 in NOTES.md.
test "with several shared boosts, a lender may repay on other days" {
  without = ann_after_sharing_boosts(0)
  expect without.totals == Totals { usage: 548, credit: 0, owed: 1000 } and without.tier == :normal
  lender = ann_after_sharing_boosts(2000)
  expect lender.totals == Totals { usage: 1282, credit: 21, owed: 0 } and lender.tier == :throttled
}

type Amount = Int where 0 <= it <= 60
type Days = Int where 0 <= it <= 4
type Repay = Int where 1 <= it <= 9
type Level = Int where 0 <= it <= 2

// A step of a generated history. Only Ann renders, since colleagues who share her boosts change
// which of them she draws on (see NOTES.md). `extra_lending` is lending that a test may leave out.
type Deed =
  | job(Amount)
  | lending(Amount)
  | extra_lending(Amount)
  | boost(Level, Amount, Days)
  | extend(Level, Days)
  | capacity(Amount)
  | leave
  | join
  | night

type Deeds = List<Deed> where it.size <= 24

const ann_and_her_teams: List<Text> = [ann, lighting, "aurora"]

fn Deed.play(self, edit ledger: Ledger) {
  match self {
    :job(units) => ledger.record_job(ann, units, :finished)
    :lending(units) | :extra_lending(units) => ledger.record_lending(ann, units)
    :boost(level, units, days) => if of(ledger, ann_and_her_teams[level]).tier != :left {
      ledger.grant_boost(ann_and_her_teams[level], units, ledger.today + days)
    }
    :extend(level, days) => {
      holder = ann_and_her_teams[level]
      ledger.extend_boosts(holder, ledger.today + days) catch :nothing_to_extend(_)
        | :has_left(_) {}
    }
    :capacity(capacity) => ledger.set_capacity(capacity)
    :leave => if of(ledger, ann).tier != :left { ledger.leave(ann) }
    :join => if of(ledger, ann).tier == :left { ledger.join(ann, 1) }
    :night => ledger.advance(1)
  }
}

fn expect_no_worse(found: Standing, other: Standing) {
  expect found.totals.usage - found.totals.credit <= other.totals.usage - other.totals.credit
  expect found.totals.owed <= other.totals.owed
  if found.recovery is some(days) {
    expect other.recovery is some(others)
      and days.first_day <= others.first_day
      and days.lasting_day <= others.lasting_day
  }
}

test "lending more never leaves an artist or her teams worse off" (
  fade: policy.FadePercent,
  repay: Repay,
  lent: Amount,
  deeds: Deeds,
) {
  var plan = small_plan()
  plan.policy = Policy { nightly_capacity: 8, fade_percent: fade, repay_days: repay }
  var generous = Ledger.new(Studio.new(plan), today: 0)
  var other = copy generous

  // Every history starts with some credit and a boost, and runs until all is repaid.
  opening: List<Deed> = [:extra_lending(lent), :boost(0, 60, 1)]
  for deed in opening + deeds + List.filled(14, Deed.night) {
    deed.play(edit generous)
    if deed is not :extra_lending(_) { deed.play(edit other) }
    for path in ann_and_her_teams { expect_no_worse(of(generous, path), of(other, path)) }
  }
}

test "if nobody renders after an extension, they owe at least as much on every day" (
  repay: Repay,
  boosts: [(Level, Amount, Days); 3],
  earlier: Deeds,
  extension: (Level, Days),
  later: Deeds,
) {
  var plan = small_plan()
  plan.policy = Policy { nightly_capacity: 0, repay_days: repay }
  var other = Ledger.new(Studio.new(plan), today: 0)

  // Every history starts with three boosts that Ann uses up, and runs until all is repaid.
  for (level, units, days) in boosts {
    for deed in [Deed.boost(level, units, days), :job(units)] { deed.play(edit other) }
  }

  for deed in earlier { deed.play(edit other) }
  var extended = copy other
  Deed.extend(extension.0, extension.1).play(edit extended)
  for deed in later.filter(deed => deed is not :job(_)) + List.filled(14, Deed.night) {
    deed.play(edit extended)
    deed.play(edit other)
    expect of(extended, ann).totals.owed >= of(other, ann).totals.owed
  }
}
