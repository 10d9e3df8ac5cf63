// The library example in README.md.
import ./ledger { Ledger }
import ./policy { Policy }
import ./standing
import ./studio { Department, Person, Plan, Show, Studio }

test "a team is told when it would recover" {
  fx = Department { name: "fx", share: 1, people: [Person { name: "ann", share: 1 }] }
  shows: List<Show> = [Show { name: "aurora", share: 1, departments: [fx] }]
  plan = Plan { policy: Policy { nightly_capacity: 100 }, shows }

  var ledger = Ledger.new(Studio.new(plan), today: 0)
  ledger.record_job("aurora/fx/ann", 2000, :finished)
  expect standing.of(ledger, "aurora/fx").recovery?.first_day == 7

  ledger.advance(7)
  expect standing.of(ledger, "aurora/fx").tier == :normal
}
