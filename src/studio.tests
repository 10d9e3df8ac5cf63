import ./fixtures { small_plan }

fn nightly_share(plan: Plan, path: Str) -> Int? {
  studio = Studio.new(plan)
  studio.nightly_shares()[try studio.find(path)]
}

test "the capacity is divided by shares at each level" {
  expect nightly_share(small_plan(), "aurora") == 300
  expect nightly_share(small_plan(), "aurora/lighting") == 200
  expect nightly_share(small_plan(), "aurora/lighting/ann") == 100
  expect nightly_share(small_plan(), "brine/comp/cy") == 100
  expect nightly_share(small_plan(), "brine/comp/ann") is none
}

test "equal shares get equal slices, rounded down" {
  var plan = small_plan()
  plan.policy.nightly_capacity = 403
  expect nightly_share(plan, "aurora/lighting") == 201
  expect nightly_share(plan, "aurora/lighting/ann") == 100
  expect nightly_share(plan, "aurora/lighting/bo") == 100
}

test "a share of 0 gets nothing, even if it's the only one" {
  var plan = small_plan()
  plan.shows[1].departments[0].share = 0
  expect nightly_share(plan, "brine") == 100
  expect nightly_share(plan, "brine/comp") == 0
}

test "two siblings can't have one name" {
  var plan = small_plan()
  plan.shows[0].departments[0].people[1].name = "ann"
  expect Studio.new(plan) fails ListedTwice { path: "aurora/lighting/ann" }

  plan = small_plan()
  plan.shows[1].name = "aurora"
  expect Studio.new(plan) fails ListedTwice { path: "aurora" }
}

test "a name may have spaces and tabs inside it, but not at either end" {
  expect Name.of(each(" ", "\t", " bo", "bo ", "\tbo", "bo\t")) is none
  expect Name.of(each("b", "mary jo", "mary\tjo")) is not none
}

// With only three names, siblings often clash, and cousins often share one.
type Label = a | ab | b
type Labels = List<Label> where it.size <= 3
type Teams = List<(Label, Labels)> where it.size <= 3
type Tree = List<(Label, Teams)> where it.size <= 3

fn has_repeat(labels: [Label]) -> Bool { Set.of(labels).size < labels.size }

test "a plan is refused only if two siblings have one name" (tree: Tree) {
  var plan = Plan { ..small_plan(), shows: [] }, has_twins = has_repeat(tree.map(show => show.0))
  for (show, teams) in tree {
    var departments = List<Department>()
    for (team, labels) in teams {
      people = labels.map(label => Person { name: label.name, share: 1 })
      departments.push(Department { name: team.name, share: 1, people })
      if has_repeat(labels) { has_twins = true }
    }

    plan.shows.push(Show { name: show.name, share: 1, departments })
    if has_repeat(teams.map(team => team.0)) { has_twins = true }
  }

  if has_twins {
    expect Studio.new(plan) fails ListedTwice { .. }
  } else {
    expect Studio.new(plan) succeeds
  }
}

fn read_policy(settings: Str) -> Policy {
  json.decode_strict<Plan>(`{"shows":[],"policy":{"nightly_capacity":5` + settings + "}}").policy
}

test "a policy that gives only a capacity gets the documented defaults" {
  expect read_policy("")
    == Policy { nightly_capacity: 5, fade_percent: 10, reward_percent: 50, repay_days: 7 }
}

test "each setting is accepted to the ends of its range, and no further" {
  (name, low, high) =
    each(("fade_percent", 1, 100), ("reward_percent", 0, 100), ("repay_days", 1, 3650))
  expect read_policy(",\"{name}\":{each(low, high)}") succeeds
  expect read_policy(",\"{name}\":{each(low - 1, high + 1)}") fails _
}

test "a team's members never get more than the team has" (plan: Plan) {
  studio = Studio.new(plan) catch _ { return }
  slices = studio.nightly_shares()
  expect studio.shows.sum(show => slices[show]) <= plan.policy.nightly_capacity
  for id, party in studio.parties {
    :team(members) = party.role else continue
    expect members.sum(member => slices[member]) <= slices[id]
  }
}

test is_within {
  "aurora/fx", "aurora/fx"      => true
  "aurora/fx/ann", "aurora"     => true
  "aurora", "aurora/fx"         => false
  "aurora/fx2/ann", "aurora/fx" => false
}
