// Lemmas that tie a team's figures to the accounts of the people in it.
part of standing

// Adding up a team's accounts is the same as adding up its members' subtotals.
proof fn team_sums(ledger: Ledger, id: PartyId, figure: fn(Account) -> Int) {
  require id < ledger.studio.parties.size
  claim if ledger.studio.parties[id].role is :team(members) {
    ledger.accounts_below(id).sum(figure)
      == members.sum(member => ledger.accounts_below(member).sum(figure))
  }

  if ledger.studio.parties[id].role is :team(members) {
    studio.team_seats(ledger.studio, id)
    subtotals_add_up(ledger, members, figure)
  }
}

proof fn subtotals_add_up(ledger: Ledger, members: [PartyId], figure: fn(Account) -> Int) {
  spec seats = members.flat_map(member => ledger.studio.seats_below(member))
  claim seats.map(seat => ledger.accounts[seat]).sum(figure)
    == members.sum(member => ledger.accounts_below(member).sum(figure))

  if members.size > 0 {
    subtotals_add_up(ledger, members[..members.size - 1], figure)
  }
}
