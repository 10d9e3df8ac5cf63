import ./fixtures { ann, bo, lighting, small_ledger }

test "a department counts only what its members used there" {
  var ledger = small_ledger()
  ledger.record_job(ann, 15, :finished)
  ledger.record_job(bo, 15, :finished)
  ledger.record_job("aurora/fx/ann", 500, :finished)
  expect of(ledger, lighting).usage == 30
  expect all(ledger).map(show => show.usage) == [530, 0]

  ledger.advance(1)
  expect of(ledger, lighting).usage == 13 + 13  // Fading the 30 by itself would give 27.
}

test "throttling starts one unit above the allowance" {
  var ledger = small_ledger()
  ledger.record_job(ann, 1000, :finished)
  expect of(ledger, ann).tier == :normal
  ledger.record_job(ann, 1, :finished)
  expect of(ledger, ann).tier == :throttled
  expect of(ledger, lighting).tier == :normal
}

test "a throttled team doesn't throttle a careful member" {
  var ledger = small_ledger()
  ledger.record_job(ann, 5000, :finished)
  expect of(ledger, "aurora").tier == :throttled
  expect of(ledger, lighting).members.map(person => person.tier) == [:throttled, :normal]
}

test "rendering one's share every night is never throttled" {
  var ledger = small_ledger()
  for _ in 0..200 {
    ledger.record_job(ann, 100, :finished)
    expect of(ledger, ann).tier == :normal
    ledger.advance(1)
  }
}
