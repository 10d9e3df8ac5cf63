// Comparing paths as text gives the same answer as looking at the tree.
part of studio

// Whether a party is `outer` itself, or is in it, going by the tree.
pub spec fn Studio.is_in(self, id: Int, outer: Int) -> Bool {
  claim if result { outer <= id }
  decreases max(id, 0)

  party = @parties.get(id) else return false
  id == outer or party.team is some(team) and team < id and @is_in(team, outer)
}

// In any studio, whoever has joined it, a show, a department or a person is within itself and its
// own teams, and within no other party, however alike the names are.
pub proof fn paths_nest_after_any_change(studio: Studio, id: PartyId, outer: PartyId) {
  require id < studio.parties.size and outer < studio.parties.size
  claim lies_in(studio.parties[id].path, studio.parties[outer].path) == studio.is_in(id, outer)
  decreases id

  if studio.parties[id].team is some(team) { paths_nest_after_any_change(studio, team, outer) }
}

// Nor is it within any text that isn't a party's path.
pub proof fn only_parties_have_paths_within(studio: Studio, id: PartyId, outer: [u8]) {
  require id < studio.parties.size and lies_in(studio.parties[id].path, outer)
  claim studio.has_party(outer)
  decreases id

  if studio.parties[id].path.bytes != outer and studio.parties[id].team is some(team) {
    only_parties_have_paths_within(studio, team, outer)
  }
}
