// What someone used of a boost, and the daily instalments in which it is collected back.
part proofs/debt

import ./policy { Day, RepayDays, Units }

// Boosts that were granted with one deadline, and first moved by one extension. They have one
// holder, so every later extension moves all of them or none. A boost that has never been moved is
// in no batch.
pub data Batch { extension: Size, first_deadline: Day }

// What one job took from one boost.
pub data Loan { holder: Text, units: Units, deadline: Day, batch: Batch? = none }

// How much of a debt was lent by this holder's boosts.
pub data Part { holder: Text, units: Units }

// All of someone's loans that have one deadline and one batch. A debt doesn't fade. Its instalments
// follow from the day alone, so no progress is stored.
pub data Debt {
  units: Units,
  deadline: Day,
  repay_days: RepayDays,
  batch: Batch? = none,
  parts: List<Part> = [],
}

pub fn Debt.of(loan: Loan, repay_days: RepayDays) -> Debt {
  parts: List<Part> = [Part { holder: loan.holder, units: loan.units }]
  Debt { units: loan.units, deadline: loan.deadline, repay_days, batch: loan.batch, parts }
}

pub fn Debt.add(edit self, holder: Str, units: Units) {
  @units += units
  match @parts.find_where(lent => lent.holder == holder) {
    some(at) => @parts[at].units += units
    none => @parts.push(Part { holder, units })
  }
}

// Gives a later deadline to what this holder's boosts lent. If others' boosts lent some too, that
// splits the debt, and the part that moved is returned.
pub fn Debt.put_off(edit self, holder: Str, deadline: Day, extension: Size) -> Debt? {
  proved require @units == @parts.sum(lent => lent.units) and @deadline < deadline

  spec before = old self
  claim every debt in @along_with(result) {
    debt.units == debt.parts.sum(lent => lent.units)
      and debt.repay_days == before.repay_days
      and debt.deadline >= before.deadline
  }

  claim @along_with(result).sum(debt => debt.units) == before.units
  claim every other: Text, day: Int {
    owed_for(@along_with(result), other, day)
      == if day == (if other == holder { deadline } else { before.deadline }) {
        before.lent_by(other)
      } else {
        0
      }
  }

  claim every day: Int { owed_on([before], day) <= owed_on(@along_with(result), day) }

  batch = @batch else Batch { extension, first_deadline: @deadline }
  if @parts.all(lent => lent.holder == holder) {
    @deadline = deadline
    @batch = batch
    return none
  }

  units = @take_out(holder)
  if units == 0 { return none }
  moved = Debt.of(Loan { holder, units, deadline, batch }, @repay_days)
  prove every day: Int { @due_by(day) + moved.due_by(day) <= before.due_by(day) } by {
    apart_is_no_sooner(before, self, moved, day)
  }

  moved
}

spec fn Debt.along_with(self, other: Debt?) -> [Debt] {
  if other is some(debt) { [self, debt] } else { [self] }
}

// Takes out what this holder's boosts lent, and returns how much that was.
fn Debt.take_out(edit self, holder: Str) -> Units {
  claim result == (old self).lent_by(holder) and @units == old @units - result
  claim @deadline == old @deadline and @repay_days == old @repay_days
  claim @parts.sum(lent => lent.units) == (old @parts).sum(lent => lent.units) - result
  claim every other: Text {
    @lent_by(other) == if other == holder { 0 } else { (old self).lent_by(other) }
  }

  units = @parts.sum(lent => if lent.holder == holder { lent.units } else { 0 })
  @parts.retain(lent => lent.holder != holder)
  @units -= units
  units
}

pub fn Debt.last_day(self) -> Int { @deadline + @repay_days }

pub fn Debt.is_being_repaid(self, day: Int) -> Bool { @deadline < day <= @last_day() }

// The schedule: nothing through the deadline, and then an even part each day until all is paid.
// The odd units go one each to the last days. If they were spread out, their days would depend on
// how many there are, and a smaller loan could cost more on some day.
pub spec fn Debt.due_by(self, day: Int) -> Int {
  claim 0 <= result <= @units
  claim if day <= @deadline { result == 0 }
  claim if day >= @deadline + @repay_days { result == @units }

  days = (day - @deadline).clamp(0, @repay_days)
  @units / @repay_days * days + max(@units % @repay_days - (@repay_days - days), 0)
}

pub spec fn Debt.due_on(self, day: Int) -> Int {
  claim result >= 0

  @due_by(day) - @due_by(day - 1)
}

// How much has been collected up to and including this day.
pub fn Debt.collected_by(self, day: Int) -> Units {
  claim result == @due_by(day)

  if day <= @deadline { return 0 }
  if day >= @last_day() { return @units }
  odd_units = max(@units % @repay_days - (@last_day() - day), 0)
  @units / @repay_days * (day - @deadline) + odd_units
}

pub fn Debt.owed(self, day: Int) -> Units { @units - @collected_by(day) }

// What the debts' instalments add up to on this day.
pub spec fn instalments_on(debts: [Debt], day: Int) -> Int { debts.sum(debt => debt.due_on(day)) }

// How much is still to be collected at the end of this day.
pub spec fn owed_on(debts: [Debt], day: Int) -> Int {
  debts.sum(debt => debt.units - debt.due_by(day))
}

// How much was borrowed against this deadline.
pub spec fn lent_until(debts: [Debt], deadline: Int) -> Int {
  debts.sum(debt => if debt.deadline == deadline { debt.units } else { 0 })
}

pub spec fn loans_until(loans: [Loan], deadline: Int) -> Int {
  loans.sum(loan => if loan.deadline == deadline { loan.units } else { 0 })
}

pub spec fn Debt.lent_by(self, holder: Str) -> Int {
  claim result >= 0

  @parts.sum(lent => if lent.holder == holder { lent.units } else { 0 })
}

// How much was borrowed of this holder's boosts, against this deadline.
pub spec fn owed_for(debts: [Debt], holder: Str, deadline: Int) -> Int {
  claim result >= 0

  debts.sum(debt => if debt.deadline == deadline { debt.lent_by(holder) } else { 0 })
}

// The same, against any deadline from `from` until before `to`.
pub spec fn owed_between(debts: [Debt], holder: Str, from: Int, to: Int) -> Int {
  claim result >= 0

  debts.sum(debt => if from <= debt.deadline < to { debt.lent_by(holder) } else { 0 })
}

pub spec fn loans_from(loans: [Loan], holder: Str, deadline: Int) -> Int {
  loans.sum(loan => if loan.holder == holder and loan.deadline == deadline {
    loan.units
  } else {
    0
  })
}
