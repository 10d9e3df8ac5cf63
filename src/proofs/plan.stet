// What it means for a studio to be the tree that its plan describes.
part of studio

// The studio has the plan's shows, departments and people, in order, and nobody else. Each has its
// share, and none has left. A person's seat is their position among all of the plan's people, so
// every seat is in exactly one department.
pub spec fn Studio.follows(self, plan: Plan) -> Bool {
  @policy == plan.policy
    and @seat_count == headcount(plan.shows)
    and @parties.size == party_count(plan.shows)
    and @shows.size == plan.shows.size
    and (every party in @parties { not party.has_left })
    and every at, id in @shows { has_show_at(@parties, id, plan, at) }
}

spec fn people_in(departments: [Department]) -> Int {
  departments.sum(department => department.people.size)
}

spec fn headcount(shows: [Show]) -> Int { shows.sum(show => people_in(show.departments)) }

spec fn party_count(shows: [Show]) -> Int {
  shows.sum(show => 1 + show.departments.size + people_in(show.departments))
}

spec fn has_show_at(parties: [Party], id: Int, plan: Plan, at: Int) -> Bool {
  plan.shows.get(at) is some(show) and is_show(parties, id, show, headcount(plan.shows[..at]))
}

spec fn is_show(parties: [Party], id: Int, show: Show, first_seat: Int) -> Bool {
  parties.get(id) is some(party)
    and party.path == show.name
    and party.share == show.share
    and party.role is :team(members)
    and members.size == show.departments.size
    and every at, member in members { has_department_at(parties, member, show, at, first_seat) }
}

spec fn has_department_at(parties: [Party], id: Int, show: Show, at: Int, first_seat: Int) -> Bool {
  show.departments.get(at) is some(department)
    and is_department(
      parties,
      id,
      show.name.bytes + ['/'] + department.name.bytes,
      department,
      first_seat + people_in(show.departments[..at]),
    )
}

spec fn is_department(
  parties: [Party],
  id: Int,
  path: [u8],
  department: Department,
  first_seat: Int,
) -> Bool {
  parties.get(id) is some(party)
    and party.path.bytes == path
    and party.share == department.share
    and party.role is :team(members)
    and members.size == department.people.size
    and every at, member in members {
      has_person_at(parties, member, path, department, at, first_seat)
    }
}

spec fn has_person_at(
  parties: [Party],
  id: Int,
  department_path: [u8],
  department: Department,
  at: Int,
  first_seat: Int,
) -> Bool {
  department.people.get(at) is some(person)
    and parties.get(id) is some(party)
    and party.path.bytes == department_path + ['/'] + person.name.bytes
    and party.share == person.share
    and party.role is :seat(seat)
    and seat == first_seat + at
}
