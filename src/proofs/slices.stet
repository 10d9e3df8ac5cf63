// How the capacity is divided by shares.
part of studio

spec fn portion(whole: Int, share: Int, all_shares: Int) -> Int {
  if all_shares == 0 { 0 } else { whole * share / all_shares }
}

// What these parties' shares add up to.
spec fn weight(parties: [Party], members: [PartyId]) -> Int {
  members.sum(member => if parties.get(member) is some(party) { Int(party.share) } else { 0 })
}

pub spec fn shared_out(slices: [Capacity], members: [PartyId]) -> Int {
  members.sum(member => slices.get(member) else 0)
}

// A team's members never get more than the team has.
pub proof fn members_fit(studio: Studio, slices: [Capacity], id: PartyId) {
  require studio.is_divided_into(slices) and id < studio.parties.size
  claim shared_out(slices, studio.parties[id].members()) <= slices[id]

  spec members = studio.parties[id].members()
  portions_fit(studio.parties, slices, members, slices[id], weight(studio.parties, members))
}

// Portions are rounded down, so together they're at most their part of the whole.
proof fn portions_fit(
  parties: [Party],
  slices: [Capacity],
  members: [PartyId],
  whole: Int,
  all_shares: Int,
) {
  require whole >= 0 and slices.size == parties.size and weight(parties, members) <= all_shares
  require every member in members {
    member < parties.size and slices[member] == portion(whole, parties[member].share, all_shares)
  }

  claim shared_out(slices, members) * all_shares <= whole * weight(parties, members)
  claim shared_out(slices, members) <= whole

  if members.size > 0 {
    portions_fit(parties, slices, members[..members.size - 1], whole, all_shares)
  }
}

// So if nobody in a team goes over their own slice, the team doesn't go over its.
pub proof fn seats_fit(studio: Studio, slices: [Capacity], id: PartyId, figure: fn(SeatId) -> Int) {
  require studio.is_divided_into(slices) and id < studio.parties.size
  require every at, person in studio.parties {
    if person.role is :seat(seat) and studio.seats_below(id).has(seat) {
      figure(seat) <= slices[at]
    }
  }

  claim studio.seats_below(id).sum(figure) <= slices[id]
  decreases studio.parties.size - id

  if studio.parties[id].role is :team(members) {
    team_seats(studio, id)
    prove every member in members { studio.seats_below(member).sum(figure) <= slices[member] } by {
      prove every seat in studio.seats_below(member) { studio.seats_below(id).has(seat) }
      seats_fit(studio, slices, member, figure)
    }

    slices_add_up(studio, slices, members, figure)
    members_fit(studio, slices, id)
  }
}

proof fn slices_add_up(
  studio: Studio,
  slices: [Capacity],
  members: [PartyId],
  figure: fn(SeatId) -> Int,
) {
  require every member in members {
    member < slices.size and studio.seats_below(member).sum(figure) <= slices[member]
  }

  claim members.flat_map(member => studio.seats_below(member)).sum(figure)
    <= shared_out(slices, members)

  if members.size > 0 {
    slices_add_up(studio, slices, members[..members.size - 1], figure)
  }
}
