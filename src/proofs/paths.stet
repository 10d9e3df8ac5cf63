// Comparing paths as text gives the same answer as looking at the tree.
part of studio

// A show, a department or a person is within itself and its own teams, and within nothing else,
// however alike the names are.
pub proof fn paths_nest_like_the_tree(show: Name, department: Name, person: Name, outer: [u8]) {
  spec department_path = show.bytes + ['/'] + department.bytes
  spec person_path = department_path + ['/'] + person.bytes
  claim lies_in(show, outer) == (outer == show.bytes)
  claim lies_in(department_path, outer) == (outer == department_path or outer == show.bytes)
  claim lies_in(person_path, outer)
    == (outer == person_path or outer == department_path or outer == show.bytes)
}
