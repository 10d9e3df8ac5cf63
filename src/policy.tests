fn fading_by(fade_percent: FadePercent) -> Policy { Policy { nightly_capacity: 0, fade_percent } }

test "a day's fading rounds down" {
  expect fading_by(10).faded(1000) == 900
  expect fading_by(10).faded(19) == 17
  expect fading_by(1).faded(1) == 0
  expect fading_by(100).faded(1000) == 0
  expect fading_by(1).faded(Int.max_value()) == 9_131_138_316_486_228_048
}

test "an allowance is where a steady share levels off" {
  expect fading_by(10).allowance(100) == 1000
  expect fading_by(7).allowance(100) == 1428
  expect fading_by(100).allowance(100) == 100
  expect fading_by(1).allowance(92_233_720_368_547_758) == 9_223_372_036_854_775_800
}

test "a raised allowance counts at once, and a cut one falls day by day" {
  expect fading_by(10).next_allowance(1000, nightly_share: 150) == 1500
  expect [0, 1, 2, 3_000_000].map(days => fading_by(10).later_allowance(1000, 50, 0, days))
    == [1000, 950, 905, 500]
  expect fading_by(100).next_allowance(1000, nightly_share: 50) == 50
}

test "an allowance stays level while its share does" (policy: Policy, nightly_share: Capacity) {
  level = policy.allowance(nightly_share)
  expect policy.next_allowance(level, nightly_share) == level
}

test "any allowance levels off where its share would have it" (
  policy: Policy,
  start: Allowance,
  nightly_share: Capacity,
) {
  expect policy.later_allowance(start, nightly_share, 0, 5000) == policy.allowance(nightly_share)
}
