// Compares the library with a slow, plain model of its rules, which calls none of its code.
import ./fixtures { small_plan }
import ./ledger { Ledger, Outcome }
import ./policy { FadePercent, Policy, RewardPercent }
import ./standing { Standing, Tier }
import ./studio { Department, Person, Plan, Show, Studio }

// The shape of a generated studio. Any share may be 0, and any team may be empty.
type Weight = u32 where it <= 5
type People = List<Weight> where it.size <= 3
type Departments = List<(Weight, People)> where it.size <= 3
type Shows = List<(Weight, Departments)> where 1 <= it.size <= 3
type Nightly = Int where 0 <= it <= 900
pub data Shape { capacity: Nightly, fade: Fade, reward: RewardPercent, repay: Repay, shows: Shows }

// Every level uses the same names. They aren't in order, one starts with another, and one has to be
// quoted in a log. The last is only for newcomers.
const names: List<Text> = ["ab", "a", "é,b", "new"]

pub fn Shape.plan(self) -> Plan {
  var shows = List<Show>()
  for at, (share, teams) in @shows {
    var departments = List<Department>()
    for (team_share, shares) in teams {
      people = List.filled_by(shares.size, n => Person { name: names[n], share: shares[n] })
      departments.push(Department { name: names[departments.size], share: team_share, people })
    }

    shows.push(Show { name: names[at], share, departments })
  }

  policy = Policy {
    nightly_capacity: @capacity,
    fade_percent: @fade,
    reward_percent: @reward,
    repay_days: @repay,
  }

  Plan { policy, shows }
}

// A show, a department or a person. Its lineage is the names that lead down to it.
pub data Who { lineage: List<Text> }

pub fn Who.path(self) -> Text { @lineage.join("/") }
fn Who.is_in(self, team: Who) -> Bool { @lineage.first_items(team.lineage.size) == team.lineage }

// A show's team is the whole studio, whose lineage is empty.
fn Who.team(self) -> Who { Who { lineage: @lineage[..@lineage.size - 1] } }

// Everyone and their share, in the order of the report.
fn everyone_in(plan: Plan) -> List<(Who, Int)> {
  var everyone = List<(Who, Int)>()
  for show in plan.shows {
    everyone.push((Who { lineage: [show.name] }, show.share))
    for team in show.departments {
      everyone.push((Who { lineage: [show.name, team.name] }, team.share))
      for person in team.people {
        everyone.push((Who { lineage: [show.name, team.name, person.name] }, person.share))
      }
    }
  }

  everyone
}

// A step picks its person or holder by counting around the studio's, however many it has.
pub type Pick = Int where 0 <= it <= 38
pub type Amount = Int where 0 <= it <= 4000
pub type Days = Int where 0 <= it <= 9
type Fade = FadePercent where it >= 8
type Repay = Int where 1 <= it <= 5
type NamePick = Int where 0 <= it <= 3

// A show joins no team. `rejoin` picks among those who have left, if anyone has.
pub type Change =
  | share(Pick, Weight)
  | join(team: Pick?, name: NamePick, share: Weight)
  | rejoin(Pick, Weight)
  | leave(Pick)
  | capacity(Nightly)

type Step =
  | job(Pick, Amount, Outcome)
  | lend(Pick, Amount)
  | boost(Pick, Amount, Days)
  | extend(Pick, Days)
  | wait(Days)
  | change(Change)

type Steps = List<Step> where it.size <= 24

// `yesterday` is the allowance that it ended yesterday with.
data Terms { share: Int, nightly_share: Int = 0, yesterday: Int = 0, has_left: Bool = false }

// `lent` is how much each seat has borrowed of it. Grants stay in the order that they were made.
data Grant { holder: Who, left: Int, deadline: Int, past: Past, lent: Map<Int, Int> = Map() }

// The deadline that a boost was granted with, and every extension that has moved it.
data Past { first_deadline: Int, extensions: List<Int> = [] }

// What someone borrowed of all the boosts that had one past.
data Loan { seat: Int, units: Int, deadline: Int, paid: Int = 0 }

// A seat is a position in `people`.
pub type Model {
  capacity: Int,
  fade: Int,
  reward: Int,
  repay: Int,
  pub readonly everyone: List<Who>,
  pub readonly people: List<Who>,
  pub readonly today: Int,
  terms: Map<Who, Terms>,
  usage: List<Int>,
  credit: List<Int>,
  grants: List<Grant> = [],
  loans: List<Loan> = [],
  extensions: Int = 0,
}

pub fn Model.new(plan: Plan, today: Int) -> Model {
  shares = everyone_in(plan)
  everyone = shares.map(((who, _)) => who)
  people = everyone.filter(who => who.lineage.size == 3)
  var model = Model {
    capacity: plan.policy.nightly_capacity,
    fade: plan.policy.fade_percent,
    reward: plan.policy.reward_percent,
    repay: plan.policy.repay_days,
    everyone,
    people,
    today,
    usage: List.filled(people.size, 0),
    credit: List.filled(people.size, 0),
    terms: Map.of(shares, ((who, share)) => (who, Terms { share })),
  }

  model.divide()
  for _, edit terms in model.terms { terms.yesterday = terms.nightly_share * 100 / model.fade }
  model
}

fn Model.divide(edit self) {
  for who in @everyone {
    team = who.team()
    whole = @terms.get(team)?.nightly_share else @capacity
    all_shares = @everyone.filter(other => other.team() == team).sum(other => @terms[other].share)
    @terms[who].nightly_share = if all_shares == 0 {
      0
    } else {
      whole * @terms[who].share / all_shares
    }
  }
}

pub fn Model.is_present(self, who: Who) -> Bool { @terms.get(who)?.has_left == false }

// Whom a change is about.
pub fn Model.subject(self, change: Change) -> Who {
  match change {
    :share(pick, _) | :leave(pick) => @holder(pick)
    :join(none, name, _) => Who { lineage: [names[name]] }
    :join(some(pick), name, _) => Who { lineage: @holder(pick).lineage + [names[name]] }
    :rejoin(pick, _) => {
      gone = @everyone.filter(who => not @is_present(who))
      if gone.is_empty() { @holder(pick) } else { gone[pick % gone.size] }
    }
    :capacity(_) => Who { lineage: [] }
  }
}

// Returns whether the change is accepted.
pub fn Model.change(edit self, change: Change) -> Bool {
  who = @subject(change)
  match change {
    :share(_, share) => {
      if not @is_present(who) { return false }
      @terms[who].share = share
    }
    :join(_, _, share) | :rejoin(_, share) => {
      if @is_present(who) or who.lineage.size > 3 { return false }
      if who.lineage.size > 1 and not @is_present(who.team()) { return false }
      if not @terms.has(who) { @welcome(who) }
      @terms[who].share = share
      @terms[who].has_left = false
    }
    :leave(_) => {
      if not @is_present(who) { return false }
      for other, edit terms in @terms {
        if other.is_in(who) { terms = Terms { ..terms, share: 0, has_left: true } }
      }
    }
    :capacity(capacity) => @capacity = capacity
  }

  @divide()
  true
}

fn Model.welcome(edit self, who: Who) {
  last = @everyone.find_last_where(other => other.is_in(who.team())) else never
  @everyone.insert(last + 1, who)
  @terms[who] = Terms { share: 0 }
  if who.lineage.size == 3 {
    @people.push(who)
    @usage.push(0)
    @credit.push(0)
  }
}

pub fn Model.seat(self, pick: Pick) -> Int? {
  if @people.is_empty() { none } else { pick % @people.size }
}

pub fn Model.holder(self, pick: Pick) -> Who { @everyone[pick % @everyone.size] }

fn Model.seats(self, who: Who) -> List<Int> {
  List.filled_by(@people.size, seat => seat).filter(seat => @people[seat].is_in(who))
}

fn Terms.allowance(self, fade: Int) -> Int {
  max(@nightly_share * 100 / fade, @yesterday * (100 - fade) / 100 + @nightly_share)
}

fn Model.allowance(self, who: Who) -> Int { @terms[who].allowance(@fade) }
fn Model.balance(self, seats: [Int]) -> Int { seats.sum(seat => @usage[seat] - @credit[seat]) }

fn Model.can_use(self, grant: Grant, who: Who) -> Bool {
  grant.left > 0 and @today <= grant.deadline and who.is_in(grant.holder) and @is_present(who)
}

pub fn Model.lend(edit self, seat: Int, units: Int) { @credit[seat] += units * @reward / 100 }

pub fn Model.boost(edit self, holder: Who, units: Int, days: Int) {
  deadline = @today + days
  @grants.push(Grant { holder, left: units, deadline, past: Past { first_deadline: deadline } })
}

// The holder of one of the boosts so far, since most others have nothing to extend.
pub fn Model.boost_holder(self, pick: Pick) -> Who {
  if @grants.is_empty() { @holder(pick) } else { @grants[pick % @grants.size].holder }
}

// Returns whether the extension is accepted.
pub fn Model.extend(edit self, holder: Who, days: Int) -> Bool {
  if not @is_present(holder) { return false }
  var has_moved = false
  @extensions += 1
  for edit grant in @grants {
    if grant.holder == holder and @today <= grant.deadline < @today + days {
      grant.deadline = @today + days
      grant.past.extensions.push(@extensions)
      has_moved = true
    }
  }

  has_moved
}

// Takes the job one unit at a time.
pub fn Model.render(edit self, seat: Int, units: Int) {
  who = @people[seat]
  allowance = @allowance(who)
  for _ in 0..units {
    best = @grants.find_min_by(grant => if @can_use(grant, who) {
      grant.deadline
    } else {
      Int.max_value()
    })

    if @balance([seat]) >= allowance and best is some(at) and @can_use(@grants[at], who) {
      @grants[at].left -= 1
      @grants[at].lent.increment(seat)
    } else {
      @usage[seat] += 1
    }
  }
}

// What this seat has borrowed of these boosts.
fn borrowed(grants: [Grant], seat: Int) -> Int { grants.sum(grant => grant.lent.get(seat) else 0) }

pub fn Model.next_day(edit self) {
  ending = @grants.filter(grant => grant.deadline == @today)
  for _, together in ending.group_by(grant => grant.past) {
    for seat in 0..@people.size {
      units = borrowed(together, seat)
      if units > 0 { @loans.push(Loan { seat, units, deadline: @today }) }
    }
  }

  @today += 1
  for _, edit terms in @terms { terms.yesterday = terms.allowance(@fade) }
  for seat in 0..@people.size {
    balance = @balance([seat]) * (100 - @fade) / 100
    @usage[seat] = @usage[seat] * (100 - @fade) / 100
    @credit[seat] = @usage[seat] - balance
  }

  for edit loan in @loans {
    if not 1 <= @today - loan.deadline <= @repay { continue }
    due = (loan.units + @today - loan.deadline - 1) / @repay
    loan.paid += due
    @usage[loan.seat] += due
  }
}

fn Model.owed(self, seats: [Int]) -> Int {
  open = @grants.filter(grant => grant.deadline >= @today)
  seats.sum(seat => borrowed(open, seat))
    + @loans.filter(loan => seats.has(loan.seat)).sum(loan => loan.units - loan.paid)
}

fn Model.tier(self, who: Who, seats: [Int]) -> Tier {
  if not @is_present(who) { return :left }
  if @grants.any(grant => @can_use(grant, who)) { return :boosted }
  if @balance(seats) > @allowance(who) { return :throttled }
  if @loans.any(loan => seats.has(loan.seat) and 1 <= @today - loan.deadline <= @repay) {
    return :repaying
  }

  if @balance(seats) < 0 { :in_credit } else { :normal }
}

// Waits until all has been repaid and has faded, and looks back at which days were throttled.
fn Model.recovery(self, who: Who, seats: [Int]) -> (Int, Int)? {
  if @tier(who, seats) != :throttled { return none }
  var idle = copy self, throttled = List<Bool>()
  while idle.usage.sum() > 0 or idle.owed(seats) > 0 {
    throttled.push(idle.tier(who, seats) == :throttled)
    idle.next_day()
  }

  throttled.push(false)
  (@today + try throttled.find(false), @today + 1 + try throttled.find_last_where(was => was))
}

pub data Row {
  path: Text,
  tier: Tier,
  usage: Int,
  credit: Int,
  allowance: Int,
  owed: Int,
  recovery: (Int, Int)?,
}

pub fn Model.row(self, who: Who) -> Row {
  seats = @seats(who)
  Row {
    path: who.path(),
    tier: @tier(who, seats),
    usage: seats.sum(seat => @usage[seat]),
    credit: seats.sum(seat => @credit[seat]),
    allowance: @allowance(who),
    owed: @owed(seats),
    recovery: @recovery(who, seats),
  }
}

fn row_of(found: Standing) -> Row {
  Row {
    path: found.path,
    tier: found.tier,
    usage: found.totals.usage,
    credit: found.totals.credit,
    allowance: found.allowance,
    owed: found.totals.owed,
    recovery: found.recovery.map(days => (days.first_day, days.lasting_day)),
  }
}

fn rows_of(standings: [Standing]) -> List<Row> {
  standings.flat_map(found => [row_of(found)] + rows_of(found.members))
}

fn expect_same(ledger: Ledger, model: Model) {
  rows = model.everyone.map(who => model.row(who))
  expect rows_of(standing.all(ledger)) == rows
  for row in rows { expect row_of(standing.of(ledger, row.path)) == row }
}

fn make(change: Change, path: Str, edit ledger: Ledger) {
  match change {
    :share(_, share) => ledger.set_share(path, share)
    :join(_, _, share) | :rejoin(_, share) => ledger.join(path, share)
    :leave(_) => ledger.leave(path)
    :capacity(capacity) => ledger.set_capacity(capacity)
  }
}

fn expect_agreement(plan: Plan, steps: [Step]) {
  var ledger = Ledger.new(Studio.new(plan), today: 0), model = Model.new(plan, today: 0)
  expect_same(ledger, model)
  for step in steps {
    match step {
      :job(pick, units, outcome) => {
        seat = model.seat(pick) else continue
        ledger.record_job(model.people[seat].path(), units, outcome)
        if outcome == :finished { model.render(seat, units) }
      }
      :lend(pick, units) => {
        seat = model.seat(pick) else continue
        ledger.record_lending(model.people[seat].path(), units)
        model.lend(seat, units)
      }
      :boost(pick, units, days) => {
        holder = model.holder(pick)
        if model.is_present(holder) {
          ledger.grant_boost(holder.path(), units, deadline: model.today + days)
          model.boost(holder, units, days)
        } else {
          expect ledger.grant_boost(holder.path(), units, model.today + days) fails :has_left(_)
        }
      }
      :extend(pick, days) => {
        holder = model.boost_holder(pick)
        if model.extend(holder, days) {
          ledger.extend_boosts(holder.path(), deadline: model.today + days)
        } else if model.is_present(holder) {
          expect ledger.extend_boosts(holder.path(), model.today + days) fails :nothing_to_extend(_)
        } else {
          expect ledger.extend_boosts(holder.path(), model.today + days) fails :has_left(_)
        }
      }
      :wait(days) => {
        ledger.advance(days)
        for _ in 0..days { model.next_day() }
      }
      :change(change) => {
        path = model.subject(change).path()
        if model.change(change) {
          make(change, path, edit ledger)
        } else {
          expect make(change, path, edit ledger) fails _
        }
      }
    }

    expect_same(ledger, model)
  }
}

test "the library agrees with a plain model" (
  fade: Fade,
  reward: RewardPercent,
  repay: Repay,
  steps: Steps,
) {
  var plan = small_plan()
  plan.policy.fade_percent = fade
  plan.policy.reward_percent = reward
  plan.policy.repay_days = repay
  expect_agreement(plan, steps)
}

test "the library agrees with the model on any tree of shares" (shape: Shape, steps: Steps) {
  expect_agreement(shape.plan(), steps)
}

// Random steps seldom extend a boost that has lent, so here Ann and Bo have both borrowed, and she
// from her show, her department and herself.
type Soon = Days where it <= 3

test "the library agrees with the model when boosts that have lent are extended" (
  repay: Repay,
  days: [Soon; 4],
  extensions: [(Pick, Days, Soon); 4],
  steps: Steps,
) {
  var plan = small_plan()
  plan.policy.repay_days = repay
  var history = List<Step>()
  for at, holder in [0, 1, 2, 1] { history.push(:boost(holder, 101, days[at])) }
  history += [:job(1, 1050, :finished), :job(0, 1270, :finished)]
  for (pick, later, wait) in extensions {
    history += [:extend(pick, later), :job(0, 130, :finished), :wait(wait)]
  }

  expect_agreement(plan, history + steps)
}

// Here Ann's own boosts and her department's are granted between extensions, and often have the
// same deadlines.
type Holder = Pick where 1 <= it <= 2
type Turn = grant(Holder, Soon) | extend(Holder, Soon) | borrow
type Turns = List<Turn> where it.size <= 12

test "the library agrees with the model on which loans are joined" (turns: Turns) {
  var history: List<Step> = [:job(0, 1000, :finished)]
  for turn in turns {
    history.push(match turn {
      :grant(holder, days) => :boost(holder, 4, days)
      :extend(holder, days) => :extend(holder, days + 1)
      :borrow => :job(0, 3, :finished)
    })
  }

  history += [:job(0, 50, :finished), :extend(0, 4), :extend(1, 4)]
  expect_agreement(small_plan(), history + List.filled(11, Step.wait(1)))
}

// Generated shapes lean toward small trees, so this one has every place filled.
pub fn Shape.filled(self) -> Shape {
  departments: Departments = [(2, [1, 2, 4]), (1, [3, 0, 1]), (4, [5, 1, 1])]
  Shape { ..self, shows: [(3, departments), (1, departments), (5, departments)] }
}

test "the library agrees with the model on a full tree of uneven shares" (
  shape: Shape,
  steps: Steps,
) {
  expect_agreement(shape.filled().plan(), steps)
}
