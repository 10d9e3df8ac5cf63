import ./fixtures { small_plan }

fn nightly_share(plan: Plan, path: Str) -> Int? {
  studio = Studio.new(plan)
  studio.parties[try studio.find(path)].nightly_share
}

test "the capacity is divided by shares at each level" {
  expect nightly_share(small_plan(), "aurora") == 300
  expect nightly_share(small_plan(), "aurora/lighting") == 200
  expect nightly_share(small_plan(), "aurora/lighting/ann") == 100
  expect nightly_share(small_plan(), "brine/comp/cy") == 100
  expect nightly_share(small_plan(), "brine/comp/ann") is none
}

test "equal shares get equal slices, rounded down" {
  var plan = small_plan()
  plan.policy.nightly_capacity = 403
  expect nightly_share(plan, "aurora/lighting") == 201
  expect nightly_share(plan, "aurora/lighting/ann") == 100
  expect nightly_share(plan, "aurora/lighting/bo") == 100
}

test "a share of 0 gets nothing, even if it's the only one" {
  var plan = small_plan()
  plan.shows[1].departments[0].share = 0
  expect nightly_share(plan, "brine") == 100
  expect nightly_share(plan, "brine/comp") == 0
}

test "two siblings can't have one name" {
  var plan = small_plan()
  plan.shows[0].departments[0].people[1].name = "ann"
  expect Studio.new(plan) fails ListedTwice { path: "aurora/lighting/ann" }

  plan = small_plan()
  plan.shows[1].name = "aurora"
  expect Studio.new(plan) fails ListedTwice { path: "aurora" }
}

test "a team's members never get more than the team has" (plan: Plan) {
  studio = Studio.new(plan) catch _ { return }
  given = studio.shows.sum(show => studio.parties[show].nightly_share)
  expect given <= plan.policy.nightly_capacity
  for party in studio.parties {
    :team(members) = party.role else continue
    expect members.sum(member => studio.parties[member].nightly_share) <= party.nightly_share
  }
}

test is_within {
  "aurora/fx", "aurora/fx"      => true
  "aurora/fx/ann", "aurora"     => true
  "aurora", "aurora/fx"         => false
  "aurora/fx2/ann", "aurora/fx" => false
}
