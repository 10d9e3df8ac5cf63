// The library example in README.md.
import render_usage { Department, Ledger, Person, Plan, Policy, Show, Studio, standing_of }

test "a team is told when it would recover" {
  fx = Department { name: "fx", share: 1, people: [Person { name: "ann", share: 1 }] }
  shows: List<Show> = [Show { name: "aurora", share: 1, departments: [fx] }]
  plan = Plan { policy: Policy { nightly_capacity: 100 }, shows }

  var ledger = Ledger.new(Studio.new(plan), today: 0)
  ledger.record_job("aurora/fx/ann", 2000, :finished)
  expect standing_of(ledger, "aurora/fx").recovery?.first_day == 7

  ledger.advance(7)
  expect standing_of(ledger, "aurora/fx").tier == :normal
}
