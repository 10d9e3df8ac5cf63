// What it means for a studio to be the tree that its plan describes.
part of studio

// The studio has the plan's shows, departments and people, in order, and nobody else. Each has its
// slice of the capacity. A person's seat is their position among all of the plan's people, so every
// seat is in exactly one department.
pub spec fn Studio.follows(self, plan: Plan) -> Bool {
  @policy == plan.policy
    and @seat_count == headcount(plan.shows)
    and @parties.size == party_count(plan.shows)
    and @shows.size == plan.shows.size
    and every at, id in @shows { has_show_at(@parties, id, plan, at) }
}

spec fn people_in(departments: [Department]) -> Int {
  departments.sum(department => department.people.size)
}

spec fn headcount(shows: [Show]) -> Int { shows.sum(show => people_in(show.departments)) }

spec fn party_count(shows: [Show]) -> Int {
  shows.sum(show => 1 + show.departments.size + people_in(show.departments))
}

spec fn portion(whole: Int, share: Int, all_shares: Int) -> Int {
  if all_shares == 0 { 0 } else { whole * share / all_shares }
}

spec fn has_show_at(parties: [Party], id: Int, plan: Plan, at: Int) -> Bool {
  plan.shows.get(at) is some(show)
    and is_show(
      parties,
      id,
      show,
      portion(plan.policy.nightly_capacity, show.share, plan.shows.sum(other => Int(other.share))),
      headcount(plan.shows[..at]),
    )
}

spec fn is_show(
  parties: [Party],
  id: Int,
  show: Show,
  nightly_share: Int,
  first_seat: Int,
) -> Bool {
  parties.get(id) is some(party)
    and party.path == show.name
    and party.nightly_share == nightly_share
    and party.role is :team(members)
    and members.size == show.departments.size
    and every at, member in members {
      has_department_at(parties, member, show, at, nightly_share, first_seat)
    }
}

spec fn has_department_at(
  parties: [Party],
  id: Int,
  show: Show,
  at: Int,
  show_share: Int,
  first_seat: Int,
) -> Bool {
  show.departments.get(at) is some(department)
    and is_department(
      parties,
      id,
      show.name.bytes + ['/'] + department.name.bytes,
      department,
      portion(show_share, department.share, show.departments.sum(other => Int(other.share))),
      first_seat + people_in(show.departments[..at]),
    )
}

spec fn is_department(
  parties: [Party],
  id: Int,
  path: [u8],
  department: Department,
  nightly_share: Int,
  first_seat: Int,
) -> Bool {
  parties.get(id) is some(party)
    and party.path.bytes == path
    and party.nightly_share == nightly_share
    and party.role is :team(members)
    and members.size == department.people.size
    and every at, member in members {
      has_person_at(parties, member, path, department, at, nightly_share, first_seat)
    }
}

spec fn has_person_at(
  parties: [Party],
  id: Int,
  department_path: [u8],
  department: Department,
  at: Int,
  department_share: Int,
  first_seat: Int,
) -> Bool {
  all_shares = department.people.sum(other => Int(other.share))
  department.people.get(at) is some(person)
    and parties.get(id) is some(party)
    and party.path.bytes == department_path + ['/'] + person.name.bytes
    and party.nightly_share == portion(department_share, person.share, all_shares)
    and party.role is :seat(seat)
    and seat == first_seat + at
}

// Portions are rounded down, so together they're at most their part of the whole.
proof fn portions_fit(
  parties: [Party],
  members: [PartyId],
  shares: [Int],
  whole: Int,
  all_shares: Int,
) {
  require whole >= 0 and shares.size == members.size and shares.sum() <= all_shares
  require every at, member in members {
    shares[at] >= 0
      and parties.get(member) is some(party)
      and party.nightly_share == portion(whole, shares[at], all_shares)
  }

  claim shared_out(parties, members) * all_shares <= whole * shares.sum()
  claim shared_out(parties, members) <= whole

  if members.size > 0 {
    spec last = members.size - 1
    portions_fit(parties, members[..last], shares[..last], whole, all_shares)
  }
}
