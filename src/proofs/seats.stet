// Which seats are below a team.
part of studio

// A team's seats are its members' seats, one member after another.
pub proof fn team_seats(studio: Studio, id: Int) {
  claim if studio.parties.get(id)?.role is some(:team(members)) {
    studio.seats_below(id) == members.flat_map(member => studio.seats_below(member))
  }

  if studio.parties.get(id)?.role is some(:team(members)) { seats_join(studio, members, id) }
}

proof fn seats_join(studio: Studio, members: [PartyId], team: Int) {
  require every member in members { team < member < studio.parties.size }
  claim studio.seats_among(members, team) == members.flat_map(member => studio.seats_below(member))

  if members.size > 0 { seats_join(studio, members[..members.size - 1], team) }
}

// Whoever has joined or left, a person is counted once in their own department and show, and
// nowhere else.
pub proof fn counted_once_after_any_change(
  studio: Studio,
  person: PartyId,
  seat: SeatId,
  id: PartyId,
) {
  require studio.parties.get(person)?.role == :seat(seat) and id < studio.parties.size
  claim studio.seats_below(id).count_of(seat) == if studio.is_in(person, id) { 1 } else { 0 }
  decreases (studio.parties.size - id, 1, 0)

  in_a_member(studio, person, id)
  if studio.parties[id].role is :team(members) {
    counted_once_among(studio, person, seat, members, id)
  }
}

proof fn counted_once_among(
  studio: Studio,
  person: PartyId,
  seat: SeatId,
  members: [PartyId],
  team: PartyId,
) {
  require studio.parties.get(person)?.role == :seat(seat) and team < studio.parties.size
  require members.is_prefix_of(studio.parties[team].members())
  claim studio.seats_among(members, team).count_of(seat)
    == if any member in members { studio.is_in(person, member) } { 1 } else { 0 }
  decreases (studio.parties.size - team, 0, members.size)

  if members.size > 0 {
    spec last = members.size - 1
    counted_once_among(studio, person, seat, members[..last], team)
    counted_once_after_any_change(studio, person, seat, members[last])
    prove every at in 0..last {
      not (studio.is_in(person, members[at]) and studio.is_in(person, members[last]))
    } by {
      in_one_sibling(studio, person, members[at], members[last])
    }
  }
}

proof fn in_a_member(studio: Studio, id: PartyId, team: PartyId) {
  require id < studio.parties.size and team < studio.parties.size
  claim studio.is_in(id, team)
    == (id == team or any member in studio.parties[team].members() { studio.is_in(id, member) })
  decreases id

  if studio.parties[id].team is some(above) { in_a_member(studio, above, team) }
}

proof fn in_one_sibling(studio: Studio, id: PartyId, first: PartyId, second: PartyId) {
  require first < second < studio.parties.size
    and studio.parties[first].team == studio.parties[second].team
  claim not (studio.is_in(id, first) and studio.is_in(id, second))
  decreases id

  if studio.parties.get(id) is some(party) and party.team is some(team) {
    in_one_sibling(studio, team, first, second)
  }
}

// Each of a party's seats is some person's.
proof fn seat_is_taken(studio: Studio, id: Int, seat: SeatId) {
  require studio.seats_below(id).has(seat)
  claim any party in studio.parties { party.role == :seat(seat) }
  decreases max(studio.parties.size - id, 0)

  team_seats(studio, id)
  if studio.parties.get(id)?.role is some(:team(members))
      and members.first_where(member => studio.seats_below(member).has(seat)) is some(member) {
    seat_is_taken(studio, member, seat)
  }
}

pub proof fn no_seat_twice(studio: Studio, id: PartyId, seat: SeatId) {
  require studio.seats_below(id).has(seat)
  claim studio.seats_below(id).count_of(seat) == 1

  seat_is_taken(studio, id, seat)
  if studio.parties.find_where(party => party.role == :seat(seat)) is some(person) {
    counted_once_after_any_change(studio, person, seat, id)
  }
}
