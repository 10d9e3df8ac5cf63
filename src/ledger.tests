import ./debt { Part }
import ./fixtures { ann, bo, lighting, small_ledger }

test "a finished job is charged to its seat alone" {
  var ledger = small_ledger()
  ledger.record_job(ann, 300, :finished)
  ledger.record_job(ann, 20, :finished)
  expect ledger.accounts.map(account => account.usage) == [320, 0, 0, 0]
}

test "a job that the workstation's owner killed costs nothing" {
  var ledger = small_ledger()
  ledger.record_job(ann, Int.max_value(), :killed_by_owner)
  expect ledger == small_ledger()
}

test "a week at once matches seven single days" (units: u32) {
  var at_once = small_ledger()
  at_once.grant_boost(ann, 5000, deadline: each(0..9))
  at_once.record_lending(ann, 333)
  at_once.record_job(ann, units, :finished)
  var singly = copy at_once
  at_once.advance(7)
  for _ in 0..7 { singly.advance(1) }
  expect at_once == singly
}

test "only a person in the studio can submit a job" {
  var ledger = small_ledger()
  outcome = each(Outcome.all)
  expect ledger.record_job("aurora/fx/bo", 1, outcome) fails :unknown("aurora/fx/bo")
  expect ledger.record_job("aurora/fx", 1, outcome) fails :not_a_person("aurora/fx")
}

test "a job that could overflow a team's total is refused" {
  var ledger = small_ledger()
  ledger.record_job(ann, Int.max_value(), :finished)
  expect ledger.record_job(bo, 1, :finished) fails :too_many_units
}

test "the ledger stops at the end of the calendar" {
  var ledger = small_ledger()
  ledger.advance(2_932_896)
  expect ledger.advance(1) fails :outside_calendar
}

test "lending is refused for a team, or if its credit could overflow" {
  var ledger = small_ledger()
  expect ledger.record_lending("aurora", 1) fails :not_a_person("aurora")
  for _ in 0..2 { ledger.record_lending(ann, Int.max_value()) }
  expect ledger.record_lending(bo, 4) fails :too_many_units
}

fn borrowed(ledger: Ledger, seat: Int) -> List<(Int, Int)> {
  ledger.accounts[seat].debts.map(debt => (debt.units, debt.deadline))
}

test "a boost covers what's above the allowance, until it runs out" {
  var ledger = small_ledger()
  ledger.grant_boost("aurora/lighting", 500, deadline: 3)
  ledger.record_job(ann, 1300, :finished)
  ledger.record_job(bo, 1300, :finished)
  ledger.record_job("aurora/fx/ann", 1300, :finished)
  expect ledger.accounts.map(account => account.usage) == [1000, 1100, 1300, 0]
  expect borrowed(ledger, 0) == [(300, 3)] and borrowed(ledger, 1) == [(200, 3)]
}

test "the boost with the earliest deadline is drawn on first" {
  var ledger = small_ledger()
  ledger.grant_boost(ann, 500, deadline: 9)
  ledger.grant_boost("aurora", 100, deadline: 2)
  ledger.record_job(ann, 1300, :finished)
  expect borrowed(ledger, 0) == [(100, 2), (200, 9)]
}

test "loans with one deadline make one debt, which knows whose boosts lent it" {
  var ledger = small_ledger()
  for holder in [ann, "aurora", ann] { ledger.grant_boost(holder, 100, deadline: 2) }
  ledger.record_job(ann, 1250, :finished)
  expect borrowed(ledger, 0) == [(250, 2)]
  expect ledger.accounts[0].debts[0].parts
    == [Part { holder: ann, units: 150 }, Part { holder: "aurora", units: 100 }]
}

test "a boost can be used on its deadline, and what's left then lapses for free" {
  var ledger = small_ledger()
  ledger.grant_boost(ann, 5000, deadline: 1)
  ledger.advance(1)
  ledger.record_job(ann, 1070, :finished)
  ledger.advance(1)
  ledger.record_job(ann, 2000, :finished)
  expect borrowed(ledger, 0) == [(70, 1)]
  expect ledger.accounts[0].usage == 900 + 10 + 2000
}

test "a killed job doesn't use up a boost" {
  var ledger = small_ledger()
  ledger.grant_boost(ann, 500, deadline: 1)
  before = ledger
  ledger.record_job(ann, 9000, :killed_by_owner)
  expect ledger == before
}

test "a boost needs a holder in the studio, and a deadline that hasn't passed" {
  var ledger = small_ledger()
  expect ledger.grant_boost("auror", 1, deadline: 0) fails :unknown("auror")
  expect ledger.grant_boost(ann, 1, deadline: -1) fails :deadline_passed
}

test "a week at once matches seven single days while allowances fall" (units: u32, share: Share) {
  var at_once = small_ledger()
  at_once.grant_boost(ann, 5000, deadline: 2)
  at_once.set_share("brine", share)
  at_once.set_capacity(each(0, 399, 4000))
  at_once.record_job(ann, units, :finished)
  var singly = copy at_once
  at_once.advance(7)
  for _ in 0..7 { singly.advance(1) }
  expect at_once == singly
}

test "a change that's undone the same day leaves no trace" {
  var ledger = small_ledger()
  ledger.set_share(ann, each(0, 9))
  ledger.set_capacity(each(0, 9000))
  ledger.set_share(ann, 1)
  ledger.set_capacity(400)
  expect ledger == small_ledger()
}

test "a job stays as it was charged, whatever changes later that day" {
  var ledger = small_ledger()
  ledger.grant_boost(ann, 500, deadline: 3)
  ledger.record_job(ann, 1300, :finished)
  ledger.set_share(ann, each(0, 9))
  expect ledger.accounts[0].usage == 1000 and borrowed(ledger, 0) == [(300, 3)]
}

test "only someone in the studio can be given a share" {
  var ledger = small_ledger()
  expect ledger.set_share("aurora/fx/bo", 1) fails :unknown("aurora/fx/bo")
}

test "a leaver, and everyone in a team that left, is refused a share, a boost and leaving again" {
  var ledger = small_ledger()
  ledger.leave(each(ann, "aurora/lighting", "aurora"))
  before = ledger
  expect ledger.set_share(ann, 1) fails :has_left("aurora/lighting/ann")
  expect ledger.grant_boost(ann, 1, deadline: 0) fails :has_left("aurora/lighting/ann")
  expect ledger.leave(ann) fails :has_left("aurora/lighting/ann")
  expect ledger.leave("auror") fails :unknown("auror")
  expect ledger == before
}

test "a leaver's late job and lending count, but no boost covers them" {
  var ledger = small_ledger()
  ledger.grant_boost(each(ann, "aurora"), 500, deadline: 3)
  ledger.leave(ann)
  ledger.record_job(ann, 1300, :finished)
  ledger.record_lending(ann, 20)
  expect ledger.accounts[0].usage == 1300 and ledger.accounts[0].credit == 10
  expect borrowed(ledger, 0) == [] and ledger.boosts.open[0].left == 500
}

test "a join needs a name, a team that's present, and someone who isn't" {
  var ledger = small_ledger()
  ledger.leave("brine")
  before = ledger
  expect ledger.join(each("", "aurora/", "aurora/fx/"), 1) fails :empty_name
  expect ledger.join(each(" ", "\tcove", "aurora/fx ", "aurora/fx/ ann"), 1) fails :padded_name
  expect ledger.join("aurora /paint", 1) fails :unknown("aurora ")
  expect ledger.join("/dee", 1) fails :unknown("")
  expect ledger.join("aurora//dee", 1) fails :unknown("aurora/")
  expect ledger.join("aurora/paint/dee", 1) fails :unknown("aurora/paint")
  expect ledger.join("aurora/fx/ann/x", 1) fails :not_a_team("aurora/fx/ann")
  expect ledger.join(each("brine/comp/cy", "brine/comp/dee"), 1) fails :has_left("brine/comp")
  expect ledger.join(each("aurora", "aurora/fx", ann), 1) fails :already_present(_)
  expect ledger == before
}

test "leaving and joining again on one day leaves no trace" {
  var ledger = small_ledger()
  ledger.grant_boost(ann, 500, deadline: 3)
  ledger.record_job(ann, 1300, :finished)
  before = ledger
  ledger.leave(ann)
  ledger.join(ann, 1)
  expect ledger == before
}

test "an extension moves the holder's own earlier boosts, and keeps the order of granting" {
  var ledger = small_ledger()
  ledger.grant_boost(lighting, 1, deadline: 4)
  ledger.grant_boost(ann, 2, deadline: 6)
  ledger.advance(1)
  ledger.grant_boost(lighting, 3, deadline: 9)
  ledger.grant_boost(lighting, 4, deadline: 1)
  ledger.grant_boost("aurora", 5, deadline: 3)
  ledger.grant_boost(bo, 6, deadline: 6)
  ledger.extend_boosts(lighting, 6)
  expect ledger.boosts.open.map(boost => (boost.left, boost.deadline))
    == [(5, 3), (1, 6), (2, 6), (4, 6), (6, 6), (3, 9)]
}

test "the order of granting outlasts boosts that have lapsed" {
  var ledger = small_ledger()
  for _ in 0..3 { ledger.grant_boost(bo, 9, deadline: 0) }
  ledger.grant_boost(ann, 1, deadline: 5)
  ledger.advance(1)
  ledger.grant_boost(lighting, 2, deadline: 3)
  ledger.extend_boosts(lighting, 5)
  expect ledger.boosts.open.map(boost => boost.left) == [1, 2]
}

test "what a boost has lent moves with it, even if it's used up or the borrower has left" {
  var ledger = small_ledger()
  ledger.grant_boost(lighting, each(500, 5000), deadline: 3)
  ledger.record_job(ann, 1300, :finished)
  ledger.record_job(bo, 1200, :finished)
  ledger.leave(bo)
  ledger.advance(3)
  ledger.extend_boosts(lighting, 6)
  expect borrowed(ledger, 0) == [(300, 6)] and borrowed(ledger, 1) == [(200, 6)]
}

test "an extension takes only its holder's part of a debt, and joins it to no other" {
  var ledger = small_ledger()
  ledger.grant_boost(ann, 10, deadline: 3)
  ledger.grant_boost(lighting, 20, deadline: 3)
  ledger.grant_boost("aurora", 40, deadline: 6)
  ledger.grant_boost(lighting, 80, deadline: 9)
  ledger.record_job(ann, 1150, :finished)
  ledger.extend_boosts(lighting, 6)
  expect borrowed(ledger, 0) == [(10, 3), (40, 6), (80, 9), (20, 6)]
  ledger.extend_boosts(lighting, 12)
  expect borrowed(ledger, 0) == [(10, 3), (40, 6), (80, 12), (20, 12)]
}

test "an extension leaves the debt of a lapsed boost alone" {
  var ledger = small_ledger()
  ledger.grant_boost(ann, 70, deadline: 0)
  ledger.grant_boost(ann, 140, deadline: 1)
  ledger.record_job(ann, 1210, :finished)
  ledger.advance(1)
  ledger.extend_boosts(ann, 2_932_896)
  expect borrowed(ledger, 0) == [(70, 0), (140, 2_932_896)]
}

test "a loan that's put off is repaid apart from one that has its new deadline" {
  var ledger = small_ledger()
  ledger.grant_boost(ann, 3, deadline: 0)
  ledger.grant_boost(lighting, 4, deadline: 1)
  ledger.record_job(ann, 1007, :finished)
  ledger.extend_boosts(ann, 1)
  expect [1, 2, 3, 5, 6, 8].map(day => ledger.accounts[0].totals(day).owed) == [7, 7, 7, 6, 4, 0]
}

test "an extension needs a holder who's present, and a boost of their own to move" {
  var ledger = small_ledger()
  ledger.grant_boost(ann, 1, deadline: 0)
  for holder in [lighting, bo] { ledger.grant_boost(holder, 1, deadline: 3) }
  ledger.leave(bo)
  ledger.advance(1)
  before = ledger
  expect ledger.extend_boosts("auror", 6) fails :unknown("auror")
  expect ledger.extend_boosts(bo, 6) fails :has_left("aurora/lighting/bo")
  expect ledger.extend_boosts(each(ann, "aurora"), 6) fails :nothing_to_extend(_)
  expect ledger.extend_boosts(lighting, each(0..=3)) fails :nothing_to_extend("aurora/lighting")
  expect ledger == before
}
