// Lemmas that tie a team's figures to the accounts of the people in it.
part of standing

// If each of a team's members has the right standing, their totals add up to the team's.
proof fn members_add_up(ledger: Ledger, id: PartyId, members: [Standing]) {
  require id < ledger.studio.parties.size and ledger.studio.parties[id].role is :team(_)

  spec member_ids = ledger.studio.parties[id].members()
  spec accounts = ledger.accounts_below(id)

  require members.size == member_ids.size
  require every at, member in members { member.is_wholly_of(ledger, member_ids[at]) }

  claim members.sum(member => member.totals.usage) == accounts.sum(account => account.usage)
  claim members.sum(member => member.totals.credit) == accounts.sum(account => account.credit)
  claim members.sum(member => member.totals.owed)
    == accounts.sum(account => owed_on(account.debts, ledger.today))

  prove every at, member in members {
    member.totals.are_of(ledger.accounts_below(member_ids[at]), ledger.today)
  }

  team_sums(ledger, id, account => account.usage)
  team_sums(ledger, id, account => account.credit)
  team_sums(ledger, id, account => owed_on(account.debts, ledger.today))
}

// Adding up a team's accounts is the same as adding up its members' subtotals.
proof fn team_sums(ledger: Ledger, id: PartyId, figure: fn(Account) -> Int) {
  require id < ledger.studio.parties.size
  claim if ledger.studio.parties[id].role is :team(members) {
    ledger.accounts_below(id).sum(figure)
      == members.sum(member => ledger.accounts_below(member).sum(figure))
  }

  if ledger.studio.parties[id].role is :team(members) {
    studio.team_seats(ledger.studio, id)
    subtotals_add_up(ledger, members, figure)
  }
}

proof fn subtotals_add_up(ledger: Ledger, members: [PartyId], figure: fn(Account) -> Int) {
  spec seats = members.flat_map(member => ledger.studio.seats_below(member))
  claim seats.map(seat => ledger.accounts[seat]).sum(figure)
    == members.sum(member => ledger.accounts_below(member).sum(figure))

  if members.size > 0 {
    subtotals_add_up(ledger, members[..members.size - 1], figure)
  }
}
