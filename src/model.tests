// Compares the library with a slow, plain model of its rules, which calls none of its code.
import ./fixtures { small_plan }
import ./ledger { Ledger, Outcome }
import ./policy { FadePercent, RewardPercent }
import ./standing { Tier }
import ./studio { Studio }

// The small plan, written out. A lineage is the rows of a party and of the teams that it is in.
table Who  | path: Str             | nightly_share: Int | seats: [Int] | lineage: [Int] {
  ann      | "aurora/lighting/ann" | 100                | [0]          | [0, 4, 7]
  bo       | "aurora/lighting/bo"  | 100                | [1]          | [1, 4, 7]
  ann_fx   | "aurora/fx/ann"       | 100                | [2]          | [2, 5, 7]
  cy       | "brine/comp/cy"       | 100                | [3]          | [3, 6, 8]
  lighting | "aurora/lighting"     | 200                | [0, 1]       | [4, 7]
  fx       | "aurora/fx"           | 100                | [2]          | [5, 7]
  comp     | "brine/comp"          | 100                | [3]          | [6, 8]
  aurora   | "aurora"              | 300                | [0, 1, 2]    | [7]
  brine    | "brine"               | 100                | [3]          | [8]
}

type Seat = Int where 0 <= it <= 3
type Amount = Int where 0 <= it <= 4000
type Days = Int where 0 <= it <= 9
type Fade = FadePercent where it >= 8
type Repay = Int where 1 <= it <= 5
type Step = job(Seat, Amount, Outcome) | lend(Seat, Amount) | boost(Who, Amount, Days) | wait(Days)
type Steps = List<Step> where it.size <= 24

data Grant { holder: Who, left: Int, deadline: Int }
data Loan { seat: Int, units: Int, deadline: Int, paid: Int = 0 }

data Model {
  fade: Int,
  reward: Int,
  repay: Int,
  today: Int = 0,
  usage: List<Int> = [0, 0, 0, 0],
  credit: List<Int> = [0, 0, 0, 0],
  grants: List<Grant> = [],
  loans: List<Loan> = [],
}

fn Model.allowance(self, who: Who) -> Int { who.nightly_share * 100 / @fade }
fn Model.balance(self, who: Who) -> Int { who.seats.sum(seat => @usage[seat] - @credit[seat]) }

fn Model.can_use(self, grant: Grant, who: Who) -> Bool {
  grant.left > 0 and @today <= grant.deadline and who.lineage.has(Int(grant.holder))
}

// Takes the job one unit at a time.
fn Model.render(edit self, seat: Int, units: Int) {
  who = Who.all[seat]
  for _ in 0..units {
    best = @grants.find_min_by(grant => if @can_use(grant, who) { grant.deadline } else { 9999 })
    if @balance(who) >= @allowance(who) and best is some(at) and @can_use(@grants[at], who) {
      @grants[at].left -= 1
      deadline = @grants[at].deadline
      match @loans.find_where(loan => loan.seat == seat and loan.deadline == deadline) {
        some(found) => @loans[found].units += 1
        none => @loans.push(Loan { seat, units: 1, deadline })
      }
    } else {
      @usage[seat] += 1
    }
  }
}

fn Model.next_day(edit self) {
  @today += 1
  for edit units in @usage { units = units * (100 - @fade) / 100 }
  for edit units in @credit { units = units * (100 - @fade) / 100 }
  for edit loan in @loans {
    if not 1 <= @today - loan.deadline <= @repay { continue }
    due = loan.units * (@today - loan.deadline) / @repay - loan.paid
    loan.paid += due
    @usage[loan.seat] += due
  }
}

fn Model.tier(self, who: Who) -> Tier {
  if @grants.any(grant => @can_use(grant, who)) { return :boosted }
  if @balance(who) > @allowance(who) { return :throttled }
  if @loans.any(loan => who.seats.has(loan.seat) and 1 <= @today - loan.deadline <= @repay) {
    return :repaying
  }

  if @balance(who) < 0 { :in_credit } else { :normal }
}

// Waits until all has been repaid and has faded, and looks back at which days were throttled.
fn Model.recovery(self, who: Who) -> (Int, Int)? {
  if @tier(who) != :throttled { return none }
  var idle = copy self, throttled = List<Bool>()
  while idle.usage.sum() > 0 or idle.loans.any(loan => loan.paid < loan.units) {
    throttled.push(idle.tier(who) == :throttled)
    idle.next_day()
  }

  throttled.push(false)
  (@today + try throttled.find(false), @today + 1 + try throttled.find_last_where(was => was))
}

fn expect_same(ledger: Ledger, model: Model) {
  for who in Who.all {
    found = standing.of(ledger, who.path)
    expect found.totals.usage == who.seats.sum(seat => model.usage[seat])
    expect found.totals.credit == who.seats.sum(seat => model.credit[seat])
    loans = model.loans.filter(loan => who.seats.has(loan.seat))
    expect found.totals.owed == loans.sum(loan => loan.units - loan.paid)
    expect found.allowance == model.allowance(who)
    expect found.tier == model.tier(who)
    expect found.recovery.map(days => (days.first_day, days.lasting_day)) == model.recovery(who)
  }
}

test "the library agrees with a plain model" (
  fade: Fade,
  reward: RewardPercent,
  repay: Repay,
  steps: Steps,
) {
  var plan = small_plan()
  plan.policy.fade_percent = fade
  plan.policy.reward_percent = reward
  plan.policy.repay_days = repay
  var ledger = Ledger.new(Studio.new(plan), today: 0), model = Model { fade, reward, repay }
  for step in steps {
    match step {
      :job(seat, units, outcome) => {
        ledger.record_job(Who.all[seat].path, units, outcome)
        if outcome == :finished { model.render(seat, units) }
      }
      :lend(seat, units) => {
        ledger.record_lending(Who.all[seat].path, units)
        model.credit[seat] += units * reward / 100
      }
      :boost(holder, units, days) => {
        ledger.grant_boost(holder.path, units, deadline: model.today + days)
        model.grants.push(Grant { holder, left: units, deadline: model.today + days })
      }
      :wait(days) => {
        ledger.advance(days)
        for _ in 0..days { model.next_day() }
      }
    }

    expect_same(ledger, model)
  }
}
