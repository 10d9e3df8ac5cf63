// Comparing paths as text gives the same answer as looking at the tree.
part of studio

// A show, a department or a person is within itself and its own teams, and within nothing else,
// however alike the names are.
pub proof fn paths_nest_like_the_tree(show: Name, department: Name, person: Name, outer: [u8]) {
  spec department_path = show.bytes + ['/'] + department.bytes
  spec person_path = department_path + ['/'] + person.bytes
  claim lies_in(show, outer) == (outer == show.bytes)
  claim lies_in(department_path, outer) == (outer == department_path or outer == show.bytes)
  claim lies_in(person_path, outer)
    == (outer == person_path or outer == department_path or outer == show.bytes)
}

// Whether a party is `outer` itself, or is in it, going by the tree.
pub spec fn Studio.is_in(self, id: Int, outer: Int) -> Bool {
  claim if result { outer <= id }
  decreases max(id, 0)

  party = @parties.get(id) else return false
  id == outer or party.team is some(team) and team < id and @is_in(team, outer)
}

// The same goes for any studio, whoever has joined it.
pub proof fn paths_nest_after_any_change(studio: Studio, id: PartyId, outer: PartyId) {
  require id < studio.parties.size and outer < studio.parties.size
  claim lies_in(studio.parties[id].path, studio.parties[outer].path) == studio.is_in(id, outer)
  decreases id

  if studio.parties[id].team is some(team) { paths_nest_after_any_change(studio, team, outer) }
}
