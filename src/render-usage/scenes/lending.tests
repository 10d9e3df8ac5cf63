// The credit that lending earns.
import server/scenarios
import ./fixtures { rows_on, with_two_shows }

test "each reward is rounded down by itself, so small amounts earn nothing" with scenarios {
  with_two_shows(() => {
    log = List<Text>.filled(10, "01,lent,aurora/fx/ann,1,") + ["01,lent,aurora/fx/bo,10,"]
    expect rows_on("01-01", log)[2..4] == ["ann normal 0 0 1,000 0", "bo in credit 0 5 1,000 0"]
  })
}
