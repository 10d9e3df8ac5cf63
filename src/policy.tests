fn fading_by(fade_percent: FadePercent) -> Policy { Policy { nightly_capacity: 0, fade_percent } }

test "a day's fading rounds down" {
  expect fading_by(10).faded(1000) == 900
  expect fading_by(10).faded(19) == 17
  expect fading_by(1).faded(1) == 0
  expect fading_by(100).faded(1000) == 0
  expect fading_by(1).faded(Int.max_value()) == 9_131_138_316_486_228_048
}

test "an allowance is where a steady share levels off" {
  expect fading_by(10).allowance(100) == 1000
  expect fading_by(7).allowance(100) == 1428
  expect fading_by(100).allowance(100) == 100
  expect fading_by(1).allowance(92_233_720_368_547_758) == 9_223_372_036_854_775_800
}
