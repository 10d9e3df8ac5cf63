// The tree of shows, departments and people, and each one's slice of the nightly capacity.
part proofs/paths, proofs/plan, proofs/seats

import json { Json }
import ./policy { Capacity, Policy }

// A name can't hold a slash, since a path such as "aurora/lighting/ann" has to have one meaning.
pub type Name = Text where not it.is_empty() and not it.contains("/"), "can't be empty or have a /"

// A weight, which counts against those of its siblings.
pub type Share = u32

// What the studio has agreed on.
pub data Plan { policy: Policy, shows: List<Show> }
pub data Show { name: Name, share: Share, departments: List<Department> }
pub data Department { name: Name, share: Share, people: List<Person> }
pub data Person { name: Name, share: Share }

pub Plan is Json

// A position in `Studio.parties`.
pub type PartyId = Size

// A seat is one person's place in one department. Seats are numbered from 0.
pub type SeatId = Size

// A show, a department or a seat.
pub data Party { path: Text, nightly_share: Capacity, role: Role }
pub type Role = team(members: List<PartyId>) | seat(SeatId)

pub type Studio {
  pub readonly policy: Policy,
  internal readonly parties: List<Party> = [],
  internal readonly shows: List<PartyId> = [],
  internal readonly seat_count: Size = 0,
  by_path: Map<Text, PartyId> = Map(),
}
  // A path finds the party that has it, and no other.
  claim every id, party in @parties { @by_path.get(party.path) == id }
  claim every path, id in @by_path { @parties.get(id)?.path == path }

  // Nobody shares a seat.
  claim every id, party in @parties {
    if party.role is :seat(seat) {
      seat < @seat_count and every other in 0..id { @parties[other].role != :seat(seat) }
    }
  }

  // Members come before their team, so no team is inside itself.
  claim every id, party in @parties {
    if party.role is :team(members) {
      every member in members { member < id }
    }
  }

  // A team's members never get more than the team has.
  claim every party in @parties {
    if party.role is :team(members) { shared_out(@parties, members) <= party.nightly_share }
  }

  claim every show in @shows { show < @parties.size }

pub spec fn shared_out(parties: [Party], members: [PartyId]) -> Int {
  members.sum(member => parties.get(member)?.nightly_share else 0)
}

pub data ListedTwice { path: Text }

ListedTwice is Shown {
  fn text(self) -> LogLine { "{@path} is listed twice" }
}

pub fn Studio.new(plan: Plan) -> Studio fails ListedTwice {
  claim if succeeds { result.follows(plan) }
  claim terminates

  var studio = Studio { policy: plan.policy }
  all_shares = plan.shows.sum(show => Int(show.share))
  for done, show in plan.shows {
    invariant studio.policy == plan.policy and studio.shows.size == done
    invariant studio.seat_count == headcount(plan.shows[..done])
    invariant studio.parties.size == party_count(plan.shows[..done])
    invariant every at in 0..done { has_show_at(studio.parties, studio.shows[at], plan, at) }

    id = studio.add_show(show, slice(plan.policy.nightly_capacity, show.share, all_shares))
    studio.shows.push(id)
  }

  studio
}

internal fn Studio.find(self, path: Str) -> PartyId? {
  claim (result is not none) == @has_party(path)
  claim if result is some(id) { @parties.get(id)?.path == path }

  @by_path.get(path)
}

internal spec fn Studio.is_seat(self, path: Str, seat: Int) -> Bool {
  @by_path.get(path) is some(id) and @parties.get(id)?.role is some(:seat(found)) and found == seat
}

internal spec fn Studio.has_party(self, path: Str) -> Bool {
  any party in @parties { party.path == path }
}

internal spec fn Studio.has_person(self, path: Str) -> Bool {
  any party in @parties { party.path == path and party.role is :seat(_) }
}

internal spec fn Studio.has_team(self, path: Str) -> Bool {
  any party in @parties { party.path == path and party.role is :team(_) }
}

// The seats at or below a party. A member always comes before its team.
internal spec fn Studio.seats_below(self, id: Int) -> [SeatId] {
  claim every seat in result { seat < @seat_count }
  decreases (max(id, 0), 1, 0)

  party = @parties.get(id) else return []
  match party.role {
    :seat(seat) => [seat]
    :team(members) => @seats_among(members, id)
  }
}

// This is a `flat_map`, spelled out so that the prover can see the recursion end.
spec fn Studio.seats_among(self, members: [PartyId], team: Int) -> [SeatId] {
  claim every seat in result { seat < @seat_count }
  decreases (max(team, 0), 0, members.size)

  last = members.last() else return []
  @seats_among(members[..members.size - 1], team)
    + if last < team { @seats_below(last) } else { [] }
}

internal fn Studio.seats_in(self, id: PartyId) -> List<SeatId> {
  claim result == @seats_below(id)
  claim terminates
  decreases id

  match @parties[id].role {
    :seat(seat) => [seat]
    // allow(deep-input): A studio has three levels.
    :team(members) => members.flat_map(member => @seats_in(member))
  }
}

pub spec fn lies_in(path: [u8], outer: [u8]) -> Bool {
  path == outer or (outer + ['/']).is_prefix_of(path)
}

// Whether `path` names `outer` itself, or someone in it.
pub fn is_within(path: Str, outer: Str) -> Bool {
  claim result == lies_in(path, outer)

  rest = path.strip_prefix(outer) else return false
  rest.is_empty() or rest.starts_with("/")
}

fn Studio.add_show(edit self, show: Show, nightly_share: Capacity) -> PartyId {
  claim @policy == old @policy and @shows == old @shows and (old @parties).is_prefix_of(@parties)
  claim if succeeds {
    is_show(@parties, result, show, nightly_share, old @seat_count)
      and @seat_count == old @seat_count + people_in(show.departments)
      and @parties.size
        == old @parties.size + 1 + show.departments.size + people_in(show.departments)
  }

  all_shares = show.departments.sum(department => Int(department.share))
  var members = List<PartyId>()
  for done, department in show.departments {
    invariant @policy == old @policy
      and @shows == old @shows
      and (old @parties).is_prefix_of(@parties)
    invariant members.size == done
      and @seat_count == old @seat_count + people_in(show.departments[..done])
    invariant @parties.size == old @parties.size + done + people_in(show.departments[..done])
    invariant every at in 0..done {
      has_department_at(@parties, members[at], show, at, nightly_share, old @seat_count)
    }

    path = "{show.name}/{department.name}"
    members.push(
      @add_department(path, department, slice(nightly_share, department.share, all_shares))
    )
  }

  proof portions_fit(
    @parties,
    members,
    show.departments.map(department => Int(department.share)),
    nightly_share,
    all_shares,
  )
  @add(Party { path: show.name, nightly_share, role: :team(members) })
}

fn Studio.add_department(
  edit self,
  path: Str,
  department: Department,
  nightly_share: Capacity,
) -> PartyId {
  claim @policy == old @policy and @shows == old @shows and (old @parties).is_prefix_of(@parties)
  claim if succeeds {
    is_department(@parties, result, path, department, nightly_share, old @seat_count)
      and @seat_count == old @seat_count + department.people.size
      and @parties.size == old @parties.size + 1 + department.people.size
  }

  all_shares = department.people.sum(person => Int(person.share))
  var members = List<PartyId>()
  for done, person in department.people {
    // Each person takes the next seat.
    invariant members.size == done and @seat_count == old @seat_count + done

    members.push(@add_seat("{path}/{person.name}", slice(nightly_share, person.share, all_shares)))
  }

  proof portions_fit(
    @parties,
    members,
    department.people.map(person => Int(person.share)),
    nightly_share,
    all_shares,
  )
  @add(Party { path, nightly_share, role: :team(members) })
}

fn Studio.add_seat(edit self, path: Str, nightly_share: Capacity) -> PartyId {
  @seat_count += 1
  @add(Party { path, nightly_share, role: :seat(@seat_count - 1) })
}

fn Studio.add(edit self, take party: Party) -> PartyId {
  proved require match party.role {
    :seat(seat) => seat < @seat_count and every other in @parties { other.role != :seat(seat) }
    :team(members) => (every member in members { member < @parties.size })
      and shared_out(@parties, members) <= party.nightly_share
  }

  if @by_path.has(party.path) { fail ListedTwice { path: party.path } }
  id = @parties.size
  @by_path[party.path] = id
  @parties.push(party)
  id
}

// Rounds down, so that equal shares get equal slices, and the slices never exceed the whole.
fn slice(whole: Capacity, share: Share, all_shares: Int) -> Capacity {
  require share <= all_shares
  claim result == if share == 0 { 0 } else { whole * share / all_shares }

  if share == 0 { return 0 }
  whole.mul_div(share, all_shares, :floor) else never
}
