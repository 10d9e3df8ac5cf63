// Which seats are below a team.
part of studio

// A team's seats are its members' seats, one member after another.
pub proof fn team_seats(studio: Studio, id: Int) {
  claim if studio.parties.get(id)?.role is some(:team(members)) {
    studio.seats_below(id) == members.flat_map(member => studio.seats_below(member))
  }

  if studio.parties.get(id)?.role is some(:team(members)) { seats_join(studio, members, id) }
}

proof fn seats_join(studio: Studio, members: [PartyId], team: Int) {
  require every member in members { member < team }
  claim studio.seats_among(members, team) == members.flat_map(member => studio.seats_below(member))

  if members.size > 0 { seats_join(studio, members[..members.size - 1], team) }
}
