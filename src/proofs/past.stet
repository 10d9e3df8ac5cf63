// A change or an extension never rewrites the past. Nothing runs these functions: they make the
// calls for a proof.
part of standing

// No change alters the usage, the credit or the debt of any show, department or person.
pub fn a_change_alters_no_totals(
  start: Ledger,
  change: Call,
  path: Str,
  id: PartyId,
) -> ProofOnly<Bool> {
  proved require start.studio.find(path) == id and change.is_change()
  claim if succeeds { result }

  var next = copy start
  change.make(edit next)
  prove next.studio.find(path) == id
  proof sum_is_kept(start, next, id, account => account.usage)
  proof sum_is_kept(start, next, id, account => account.credit)
  proof sum_is_kept(start, next, id, account => owed_on(account.debts, start.today))
  before = of(start, path)
  after = of(next, path)
  proof_only(after.totals == before.totals)
}

// Nor does an extension, and it gives nobody more to borrow.
pub fn an_extension_gives_no_units(
  start: Ledger,
  holder: Str,
  deadline: Day,
  path: Str,
  id: PartyId,
) -> ProofOnly<Bool> {
  proved require start.studio.find(path) == id
  claim if succeeds { result }

  var next = copy start
  next.extend_boosts(holder, deadline)
  proof same_sum(start, next, id, account => account.usage)
  proof same_sum(start, next, id, account => account.credit)
  proof same_sum(start, next, id, account => owed_on(account.debts, start.today))
  before = of(start, path)
  after = of(next, path)
  proof_only(
    after.totals == before.totals
      and after.allowance == before.allowance
      and available(next.boosts.open, path) == available(start.boosts.open, path)
  )
}

// If only time passes after an extension, everyone owes at least as much as they would without it.
pub fn an_extension_brings_no_repayment_forward(
  start: Ledger,
  holder: Str,
  deadline: Day,
  days: Size,
  path: Str,
  id: PartyId,
) -> ProofOnly<Bool> {
  proved require start.studio.find(path) == id
  claim if succeeds { result }

  var extended = copy start, other = copy start
  extended.extend_boosts(holder, deadline)
  spec at_first = extended
  extended.advance(days)
  other.advance(days)
  spec day = other.today
  prove every seat, account in other.accounts {
    owed_on(account.debts, day) <= owed_on(extended.accounts[seat].debts, day)
  } by {
    prove owed_on(account.debts, day) == owed_on(start.accounts[seat].debts, day)

    // In either ledger, advancing drops only debts of which nothing is still owed.
    prove owed_on(extended.accounts[seat].debts, day) == owed_on(at_first.accounts[seat].debts, day)
  }

  proof no_smaller_sum(other, extended, id, account => owed_on(account.debts, day))
  with_it = of(extended, path)
  without = of(other, path)
  proof_only(with_it.totals.owed >= without.totals.owed)
}

proof fn no_smaller_sum(low: Ledger, high: Ledger, id: PartyId, figure: fn(Account) -> Int) {
  require identical(high.studio, low.studio)
  require every seat, account in low.accounts { figure(high.accounts[seat]) >= figure(account) }
  claim high.accounts_below(id).sum(figure) >= low.accounts_below(id).sum(figure)
}

proof fn sum_is_kept(before: Ledger, after: Ledger, id: PartyId, figure: fn(Account) -> Int) {
  require before.keeps_its_past(after) and figure(Account.new()) == 0
  claim after.accounts_below(id).sum(figure) == before.accounts_below(id).sum(figure)

  newcomers_add_nothing(
    before.studio,
    after.studio,
    id,
    seat => figure(before.accounts.get(seat) else Account.new()),
  )
}

proof fn same_sum(before: Ledger, after: Ledger, id: PartyId, figure: fn(Account) -> Int) {
  require identical(after.studio, before.studio)
  require every seat, account in before.accounts { figure(after.accounts[seat]) == figure(account) }
  claim after.accounts_below(id).sum(figure) == before.accounts_below(id).sum(figure)
}
