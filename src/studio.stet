// The tree of shows, departments and people, and each one's slice of the nightly capacity.
part proofs/changes, proofs/paths, proofs/plan, proofs/seats, proofs/slices

import json { Json }
import ./policy { Capacity, Policy }

// A name can't hold a slash, since a path such as "aurora/lighting/ann" has to have one meaning.
// A stray space would make a second person who looks like the first.
pub type Name = Text
  where not it.is_empty() and not it.contains("/"), "can't be empty or have a /",
    not is_padded(it), "can't begin or end with a space or a tab"

pub fn is_padded(name: Str) -> Bool {
  not name.is_empty() and (name[0] is ' ' | '\t' or name[name.size - 1] is ' ' | '\t')
}

// A weight, which counts against those of its siblings.
pub type Share = u32

// What the studio has agreed on.
pub data Plan { policy: Policy, shows: List<Show> }
pub data Show { name: Name, share: Share, departments: List<Department> }
pub data Department { name: Name, share: Share, people: List<Person> }
pub data Person { name: Name, share: Share }

pub Plan is Json

// A position in `Studio.parties`.
pub type PartyId = Size

// A seat is one person's place in one department. Seats are numbered from 0.
pub type SeatId = Size

// A show, a department or a seat. A show is in no team.
pub data Party { path: Text, team: PartyId?, share: Share, role: Role, has_left: Bool = false }
pub type Role = team(members: List<PartyId>) | seat(SeatId)

pub type Studio {
  pub readonly policy: Policy,
  internal readonly parties: List<Party> = [],
  internal readonly shows: List<PartyId> = [],
  internal readonly seat_count: Size = 0,
  by_path: Map<Text, PartyId> = Map(),
}
  // A path finds the party that has it, and no other.
  claim every id, party in @parties { @by_path.get(party.path) == id }
  claim every path, id in @by_path { @parties.get(id)?.path == path }

  // No stray space or tab makes one name look like another, however it got here.
  claim every party in @parties { not has_padded_name(party.path) }

  // Nobody shares a seat.
  claim every id, party in @parties {
    if party.role is :seat(seat) {
      seat < @seat_count and every other in 0..id { @parties[other].role != :seat(seat) }
    }
  }

  // There are as many seats as people. So each is somebody's, and no account is outside the tree.
  claim @seat_count == @parties.count(party => party.role is :seat(_))

  // A team comes before its members, so no team is inside itself. Their paths say who it is.
  claim every id, party in @parties {
    (party.team is not some(team) or team < id) and is_team_of(@parties, party.team, party.path)
  }

  // The shows are those in no team, and each team lists its own members. Both lists are in the
  // order of joining.
  claim lists(@parties, @shows, none)
  claim every id, party in @parties { lists(@parties, party.members(), id) }

  // Whoever has left has no share, and nobody stays in a team that has left.
  claim every party in @parties {
    if party.has_left {
      party.share == 0
    } else {
      party.team is not some(team) or @parties.get(team)?.has_left == false
    }
  }

  // There are three levels, and the people are on the last.
  claim every party in @parties {
    (party.role is :seat(_)) == is_department_id(@parties, party.team)
  }

pub spec fn Party.members(self) -> [PartyId] {
  if @role is :team(members) { members } else { [] }
}

// Whether `members` has everyone in this team, once each, and nobody else.
spec fn lists(parties: [Party], members: [PartyId], team: Int?) -> Bool {
  (every at, member in members {
    member < parties.size
      and parties[member].team == team
      and every earlier in 0..at { members[earlier] < member }
  }) and every id, party in parties { party.team != team or members.has(id) }
}

// What comes before a path's last slash. A show's path has none.
pub spec fn team_path(path: [u8]) -> [u8]? { path[..try path.find_last('/')] }

// Whether what comes after a path's last slash begins or ends with a space or a tab.
pub spec fn has_padded_name(path: [u8]) -> Bool {
  start = (path.find_last('/') else -1) + 1
  start < path.size and (path[start] is ' ' | '\t' or path[path.size - 1] is ' ' | '\t')
}

spec fn is_team_of(parties: [Party], team: PartyId?, path: [u8]) -> Bool {
  id = team else return team_path(path) is none
  parties.get(id) is some(party) and team_path(path) is some(found) and found == party.path.bytes
}

spec fn is_department_id(parties: [Party], id: PartyId?) -> Bool {
  id is some(found) and parties.get(found) is some(party) and party.team is not none
}

pub data ListedTwice { path: Text }

ListedTwice is Shown {
  fn text(self) -> LogLine { "{@path} is listed twice" }
}

pub fn Studio.new(plan: Plan) -> Studio fails ListedTwice {
  claim if succeeds { result.follows(plan) }
  claim terminates

  var studio = Studio { policy: plan.policy }
  for done, show in plan.shows {
    invariant studio.policy == plan.policy and studio.shows.size == done
    invariant studio.seat_count == headcount(plan.shows[..done])
    invariant studio.parties.size == party_count(plan.shows[..done])
    invariant every at in 0..done { has_show_at(studio.parties, studio.shows[at], plan, at) }

    studio.add_show(show)
  }

  studio
}

internal fn Studio.set_capacity(edit self, capacity: Capacity) {
  claim (old self).grows_into(self)
    and @policy.nightly_capacity == capacity
    and @parties == old @parties

  @policy.nightly_capacity = capacity
}

internal fn Studio.set_share(edit self, id: PartyId, share: Share) {
  proved require @parties.get(id)?.has_left == false
  claim (old self).grows_into(self) and (old self).gives_share(self, @parties[id].path, share)

  @parties[id].share = share
}

// Whoever has been here before gets their place back.
internal fn Studio.join(edit self, path: Str, team: PartyId?, share: Share) {
  proved require @has_place_for(path, team)
  claim (old self).grows_into(self) and (old self).gives_share(self, path, share)

  id = @by_path.get(path) else {
    _ = @append(path, team, share)
    return
  }

  @parties[id].share = share
  @parties[id].has_left = false
}

// A leaver keeps their place in the tree, so that their totals still count in their teams.
internal fn Studio.leave(edit self, path: Str) {
  claim (old self).grows_into(self) and (old self).sees_off(self, path)

  for edit party in @parties {
    if is_within(party.path, path) {
      party.share = 0
      party.has_left = true
    }
  }
}

// Each party's slice of the capacity, by its id.
internal fn Studio.nightly_shares(self) -> List<Capacity> {
  claim @is_divided_into(result)

  of_shows = @all_shares(@shows)
  of_members =
    @parties.map(party => if party.role is :team(members) { @all_shares(members) } else { 0 })
  var slices = List<Capacity>()
  for party in @parties {
    slices.push(match party.team {
      none => slice(@policy.nightly_capacity, party.share, of_shows)
      some(team) => slice(slices[team], party.share, of_members[team])
    })
  }

  slices
}

// The shows divide the capacity by their shares, and a team's members divide the team's slice.
internal spec fn Studio.is_divided_into(self, slices: [Capacity]) -> Bool {
  slices.size == @parties.size and every id, party in @parties {
    slices[id] == match party.team {
      none => portion(@policy.nightly_capacity, party.share, weight(@parties, @shows))
      some(team) => portion(slices[team], party.share, weight(@parties, @parties[team].members()))
    }
  }
}

fn Studio.all_shares(self, members: [PartyId]) -> Int {
  claim result == weight(@parties, members)

  members.sum(member => Int(@parties[member].share))
}

internal fn Studio.find(self, path: Str) -> PartyId? {
  claim (result is not none) == @has_party(path)
  claim if result is some(id) { @parties.get(id)?.path == path }

  @by_path.get(path)
}

internal spec fn Studio.is_seat(self, path: Str, seat: Int) -> Bool {
  @by_path.get(path) is some(id) and @parties.get(id)?.role is some(:seat(found)) and found == seat
}

internal spec fn Studio.has_party(self, path: [u8]) -> Bool {
  any party in @parties { party.path.bytes == path }
}

internal spec fn Studio.has_leaver(self, path: [u8]) -> Bool {
  any party in @parties { party.path.bytes == path and party.has_left }
}

internal spec fn Studio.has_present(self, path: [u8]) -> Bool {
  any party in @parties { party.path.bytes == path and not party.has_left }
}

internal spec fn Studio.has_person(self, path: [u8]) -> Bool {
  any party in @parties { party.path.bytes == path and party.role is :seat(_) }
}

internal spec fn Studio.has_team(self, path: [u8]) -> Bool {
  any party in @parties { party.path.bytes == path and party.role is :team(_) }
}

// The seats at or below a party. A member always comes after its team.
internal spec fn Studio.seats_below(self, id: Int) -> [SeatId] {
  claim every seat in result { seat < @seat_count }
  decreases (max(@parties.size - id, 0), 1, 0)

  party = @parties.get(id) else return []
  match party.role {
    :seat(seat) => [seat]
    :team(members) => @seats_among(members, id)
  }
}

// This is a `flat_map`, spelled out so that the prover can see the recursion end.
spec fn Studio.seats_among(self, members: [PartyId], team: Int) -> [SeatId] {
  claim every seat in result { seat < @seat_count }
  decreases (max(@parties.size - team, 0), 0, members.size)

  last = members.last() else return []
  @seats_among(members[..members.size - 1], team)
    + if team < last < @parties.size { @seats_below(last) } else { [] }
}

internal fn Studio.seats_in(self, id: PartyId) -> List<SeatId> {
  claim result == @seats_below(id)
  claim terminates
  decreases max(@parties.size - id, 0)

  match @parties[id].role {
    :seat(seat) => [seat]
    // allow(deep-input): A studio has three levels.
    :team(members) => members.flat_map(member => @seats_in(member))
  }
}

pub spec fn lies_in(path: [u8], outer: [u8]) -> Bool {
  path == outer or (outer + ['/']).is_prefix_of(path)
}

// Whether `path` names `outer` itself, or someone in it.
pub fn is_within(path: Str, outer: Str) -> Bool {
  claim result == lies_in(path, outer)

  rest = path.strip_prefix(outer) else return false
  rest.is_empty() or rest.starts_with("/")
}

fn Studio.add_show(edit self, show: Show) {
  spec first = old @parties.size
  claim @policy == old @policy and (old @parties).is_prefix_of(@parties)
  claim every id in first..@parties.size { not @parties[id].has_left }
  claim if succeeds {
    is_show(@parties, first, show, old @seat_count)
      and @shows.size == old @shows.size + 1
      and (old @shows).is_prefix_of(@shows)
      and @shows[old @shows.size] == first
      and @seat_count == old @seat_count + people_in(show.departments)
      and @parties.size == first + 1 + show.departments.size + people_in(show.departments)
  }

  id = @add(show.name, none, show.share)
  for done, department in show.departments {
    invariant @seat_count == old @seat_count + people_in(show.departments[..done])
    invariant @parties.size == first + 1 + done + people_in(show.departments[..done])
    invariant @parties[id].path == show.name
      and @parties[id].share == show.share
      and @parties[id].team is none
      and not @parties[id].has_left
    invariant @parties[id].members().size == done
    invariant every at, member in @parties[id].members() {
      has_department_at(@parties, member, show, at, old @seat_count)
    }

    @add_department("{show.name}/{department.name}", id, department)
  }
}

fn Studio.add_department(edit self, path: Str, show: PartyId, department: Department) {
  proved require @has_place_for(path, show) and @parties[show].team is none

  spec first = old @parties.size
  claim @policy == old @policy and @shows == old @shows and @parties.size >= first
  claim every other, was in old @parties { other == show or @parties[other] == was }
  claim every id in 0..@parties.size {
    if @parties[id].has_left { id < first and id != show }
  }

  claim if succeeds {
    is_department(@parties, first, path, department, old @seat_count)
      and @parties[show] == Party { ..(old @parties)[show], role: @parties[show].role }
      and @parties[show].members() == (old @parties)[show].members() + [first]
      and @seat_count == old @seat_count + department.people.size
      and @parties.size == first + 1 + department.people.size
  }

  id = @add(path, show, department.share)
  spec started = @parties
  for done, person in department.people {
    invariant @policy == old @policy and @shows == old @shows
    invariant @parties.size == first + 1 + done and @seat_count == old @seat_count + done
    invariant every other in 0..id { @parties[other] == started[other] }
    invariant @parties[id] == Party { ..started[id], role: @parties[id].role }
    invariant @parties[id].members().size == done
    invariant every at, member in @parties[id].members() {
      has_person_at(@parties, member, path, department, at, old @seat_count)
    }

    _ = @add("{path}/{person.name}", id, person.share)
  }
}

fn Studio.add(edit self, path: Str, team: PartyId?, share: Share) -> PartyId {
  proved require @has_place_for(path, team)

  if @by_path.has(path) { fail ListedTwice { path } }
  @append(path, team, share)
}

// Lists a party after its siblings. In a department it's a person, and takes the next seat.
fn Studio.append(edit self, path: Str, team: PartyId?, share: Share) -> PartyId {
  proved require @has_place_for(path, team) and not @by_path.has(path)

  spec is_person = is_department_id(old @parties, team)
  claim result == old @parties.size and @parties.size == result + 1 and @policy == old @policy
  claim @shows == if team is none { old @shows + [result] } else { old @shows }
  claim @seat_count == old @seat_count + if is_person { 1 } else { 0 }
  claim @parties[result].path == path
    and @parties[result].team == team
    and @parties[result].share == share
    and not @parties[result].has_left
  claim if is_person {
    @parties[result].role is :seat(seat) and seat == old @seat_count
  } else {
    @parties[result].role == :team([])
  }

  claim every other, was in old @parties {
    if team == other {
      @parties[other] == Party { ..was, role: @parties[other].role }
        and @parties[other].members() == was.members() + [result]
    } else {
      @parties[other] == was
    }
  }

  id = @parties.size
  var role = Role.team([])
  match team {
    none => @shows.push(id)
    some(above) => {
      :team(members) = edit @parties[above].role else never
      members.push(id)
      if @parties[above].team is not none {
        role = :seat(@seat_count)
        @seat_count += 1
      }
    }
  }

  @by_path[path] = id
  @parties.push(Party { path, team, share, role })
  id
}

// Rounds down, so that equal shares get equal slices, and the slices never exceed the whole.
fn slice(whole: Capacity, share: Share, all_shares: Int) -> Capacity {
  require share <= all_shares
  claim result == if share == 0 { 0 } else { whole * share / all_shares }

  if share == 0 { return 0 }
  whole.mul_div(share, all_shares, :floor) else never
}
