import ./support/samples { example_plan }

// A check-in with no count, in a wave that asks for no sales.
fn Trial.see(edit self, sighting: Sighting, now: Duration) {
  @observe(sighting, Sales { total: none, unsent: 0 }, 0, example_plan().timing, now)
}

// Reports it healthy every five minutes, at both ends too.
fn Trial.stay_healthy(edit self, from: Duration, to: Duration) {
  for step in 0..=(to - from) / 5m { @see(:healthy, from + 5m * step) }
}

test "the observation period starts when the terminal comes back" {
  var trial = Trial.new(0s)
  trial.see(:still_installing, 5m)
  trial.stay_healthy(10m, 2h + 5m)
  trial.see(:healthy, 2h + 10m - 1ms)
  expect trial.stage == :observing

  trial.see(:healthy, 2h + 10m)
  expect trial.stage == :passed
}

test "a spell offline starts the observation again" {
  var trial = Trial.new(0s)
  trial.stay_healthy(0s, 115m)
  trial.stay_healthy(121m, 236m)
  expect trial.stage == :observing

  trial.stay_healthy(241m, 241m)
  expect trial.stage == :passed
}

test "one bad check-in fails it for good, even after it has passed" {
  var trial = Trial.new(0s)
  until = each(1h, 3h)
  (sighting, failure) =
    each((Sighting.unhealthy, Failure.unhealthy), (Sighting.old_version, Failure.reverted))
  trial.stay_healthy(0s, until)
  trial.see(sighting, until)
  trial.stay_healthy(until, 9h)
  expect trial.stage == :failed(failure)
}

test "it gets two tries to install" {
  var trial = Trial.new(0s)
  trial.see(:old_version, 15m)
  trial.try_again(15m)
  trial.see(:still_installing, 20m)
  expect trial.stage == :installing

  trial.see(:old_version, 30m)
  expect trial.stage == :failed(:not_installed)
}

test "silence only counts until it has passed" {
  timing = example_plan().timing
  var trial = Trial.new(0s)
  expect not trial.is_overdue(timing, 30m) and trial.is_overdue(timing, 30m + 1ms)

  trial.stay_healthy(0s, 1h)
  expect not trial.is_overdue(timing, 90m) and trial.is_overdue(timing, 91m)

  trial.stay_healthy(1h, 2h)
  expect not trial.is_overdue(timing, 1000h)
}
