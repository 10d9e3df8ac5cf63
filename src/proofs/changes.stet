// What a change does to a studio, and what it leaves alone.
part of studio

// Everyone keeps their path, their team, their seat and their place in its list. Newcomers come
// after them, in new seats. Of the policy, only the capacity may differ.
internal spec fn Studio.grows_into(self, later: Studio) -> Bool {
  later.policy == Policy { ..@policy, nightly_capacity: later.policy.nightly_capacity }
    and @parties.size <= later.parties.size
    and @seat_count <= later.seat_count
    and @shows.is_prefix_of(later.shows)
    and every id, party in later.parties {
      if @parties.get(id) is some(was) {
        party.path == was.path
          and party.team == was.team
          and (was.role is :team(_) or party.role == was.role)
          and was.members().is_prefix_of(party.members())
      } else {
        party.role is not :seat(seat) or seat >= @seat_count
      }
    }
}

// In `later`, whoever has this path is present with this share. Nobody else has changed or joined.
internal spec fn Studio.gives_share(self, later: Studio, path: Str, share: Share) -> Bool {
  later.policy == @policy and later.has_party(path) and every id, party in later.parties {
    if party.path == path {
      party.share == share and not party.has_left
    } else {
      @parties.get(id) is some(was) and party.share == was.share and party.has_left == was.has_left
    }
  }
}

// In `later`, everyone at or below this path has left. Nobody else has changed or joined.
internal spec fn Studio.sees_off(self, later: Studio, path: Str) -> Bool {
  later.policy == @policy and later.parties.size == @parties.size and every id, was in @parties {
    if lies_in(was.path, path) {
      later.parties[id].has_left and later.parties[id].share == 0
    } else {
      later.parties[id] == was
    }
  }
}

// Whether a party with this path could be in this team.
internal spec fn Studio.has_place_for(self, path: Str, team: PartyId?) -> Bool {
  not has_padded_name(path)
    and is_team_of(@parties, team, path)
    and (team is not some(id)
      or @parties.get(id) is some(party) and party.role is :team(_) and not party.has_left)
}

// After a change, a party has the seats that it had, in the same order, and new ones.
pub proof fn old_seats_stay(before: Studio, after: Studio, id: Int) {
  require before.grows_into(after) and id >= 0
  claim after.seats_below(id).filter(seat => seat < before.seat_count) == before.seats_below(id)
  decreases (max(after.parties.size - id, 0), 1, 0)

  if after.parties.get(id)?.role is some(:team(members)) {
    spec had = if before.parties.get(id) is some(was) { was.members() } else { [] }
    old_seats_stay_among(before, after, members, had, id)
  }
}

proof fn old_seats_stay_among(
  before: Studio,
  after: Studio,
  members: [PartyId],
  had: [PartyId],
  team: Int,
) {
  require before.grows_into(after) and team >= 0 and had.is_prefix_of(members)
  require every member in members { team < member < after.parties.size }
  require every at in had.size..members.size { members[at] >= before.parties.size }
  claim after.seats_among(members, team).filter(seat => seat < before.seat_count)
    == before.seats_among(had, team)
  decreases (max(after.parties.size - team, 0), 0, members.size)

  if members.size > 0 {
    spec last = members.size - 1
    old_seats_stay(before, after, members[last])
    old_seats_stay_among(before, after, members[..last], had[..min(had.size, last)], team)
  }
}

// So a sum over a party's seats stays the same, if the new ones add nothing.
pub proof fn newcomers_add_nothing(
  before: Studio,
  after: Studio,
  id: Int,
  figure: fn(SeatId) -> Int,
) {
  require before.grows_into(after) and id >= 0
  require every seat in before.seat_count..after.seat_count { figure(seat) == 0 }
  claim after.seats_below(id).sum(figure) == before.seats_below(id).sum(figure)

  old_seats_stay(before, after, id)
}
