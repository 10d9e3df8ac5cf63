// What someone's debts add to their usage each day. A debt's instalment changes on at most three
// days, so following those changes saves going through every debt on every day.
import ./debt { Debt, instalments_on }

// From this day on, the instalments are this much higher, or lower.
data Step { day: Int, rise: Int }

// `amount` is for the day that has been reached. The steps to come are listed with the next last.
pub type Instalments { pub readonly amount: Int, steps: List<Step> }
  claim every at, step in @steps {
    every later in 0..at { @steps[later].day >= step.day }
  }

pub spec fn Instalments.on(self, day: Int) -> Int { @amount + rise_by(@steps, day) }

spec fn rise_by(steps: [Step], day: Int) -> Int {
  steps.sum(step => if step.day <= day { step.rise } else { 0 })
}

// Whether these have reached `today`, and are the debts' from then through `last`, or to the end.
pub spec fn Instalments.are_of(self, debts: [Debt], today: Int, last: Int?) -> Bool {
  @amount == instalments_on(debts, today) and every day: Int {
    if today <= day <= (last else day) { @on(day) == instalments_on(debts, day) }
  }
}

pub fn Instalments.even(amount: Int) -> Instalments { Instalments { amount, steps: [] } }

pub fn Instalments.of(debts: [Debt], today: Int, last: Int?) -> Instalments {
  claim result.are_of(debts, today, last)

  var amount = 0, steps = List<Step>()
  for done, debt in debts {
    invariant amount == instalments_on(debts[..done], today)
    invariant every day: Int {
      if today <= day <= (last else day) {
        amount + rise_by(steps, day) == instalments_on(debts[..done], day)
      }
    }

    for step in steps_of(debt) {
      if step.day <= today {
        amount += step.rise
      } else if step.day <= (last else step.day) {
        steps.push(step)
      }
    }
  }

  steps.sort_by_int(step => step.day)
  steps.reverse()
  Instalments { amount, steps }
}

pub fn Instalments.move_to(edit self, day: Int) {
  claim @amount == (old self).on(day)
  claim every later: Int { later < day or @on(later) == (old self).on(later) }

  while @steps.last() is some(step) and step.day <= day {
    decreases @steps.size

    @amount += step.rise
    _ = @steps.pop()
  }
}

// The next day on which something may be due. Nothing is before then, or ever if it's none.
pub fn Instalments.next_due_day(self, day: Int) -> Int? {
  claim if result is some(next) { next > day }
  claim every later: Int {
    if day < later < (result else later + 1) { @on(later) == 0 }
  }

  if @amount != 0 { return day + 1 }
  max(try @steps.last()?.day, day + 1)
}

// What the debts take on `day`. That stays the same, and none of them is settled, before `until`.
pub data Steady { day: Int, amount: Int, until: Int }

// Whether this was known on day `from`, and holds through day `to`.
pub fn Steady.lasts(self, from: Int, to: Int) -> Bool { @day == from and to < @until }

pub spec fn Steady.is_of(self, debts: [Debt]) -> Bool {
  @amount == instalments_on(debts, @day)
    and (every debt in debts { debt.deadline + debt.repay_days >= @day })
    and steady_until(debts, @day) == @until
}

pub proof fn stays_steady(known: Steady, debts: [Debt], day: Int) {
  require known.is_of(debts) and known.day <= day < known.until
  claim Steady { ..known, day }.is_of(debts)
  claim every later in known.day..known.until { instalments_on(debts, later) == known.amount }
}

// The first day after this one on which the instalment of any of these unsettled debts may change.
pub fn steady_until(debts: [Debt], day: Int) -> Int? {
  debts.map(debt => next_step_of(debt, day)).min()
}

fn next_step_of(debt: Debt, day: Int) -> Int {
  [start, odd, end] = steps_of(debt)
  if day < start.day { start.day } else if day < odd.day { odd.day } else { end.day }
}

// The even part starts after the deadline, any odd units start later, and then both stop.
fn steps_of(debt: Debt) -> [Step; 3] {
  claim every day: Int { rise_by(result, day) == debt.due_on(day) }

  even = debt.units / debt.repay_days
  odd_days = debt.units % debt.repay_days
  odd = min(odd_days, 1)
  end = debt.last_day() + 1
  [
    Step { day: debt.deadline + 1, rise: even },
    Step { day: end - odd_days, rise: odd },
    Step { day: end, rise: -(even + odd) },
  ]
}
