import ./support/samples { example_plan, idle, unhealthy, updated }

fn pair() -> Fleet {
  var fleet = Fleet.new()
  for id in ["a", "b"] { fleet.hear(idle(id), example_plan(), 0s) }
  fleet
}

fn Fleet.covers_a(self, now: Duration) -> Bool {
  @has_neighbor("a", (_, neighbor) => neighbor.is_working(example_plan(), now))
}

test "a terminal works until it has been silent for too long" {
  expect pair().covers_a(5m) and not pair().covers_a(5m + 1ms)
}

test "one that's unhealthy, nearly flat or in another shop is no help" {
  var fleet = pair()
  check_in = each(unhealthy(idle("b")), CheckIn { ..idle("b"), battery: 39 }, idle("b", "bakery"))
  fleet.hear(check_in, example_plan(), 1m)
  expect not fleet.covers_a(1m)

  fleet.hear(CheckIn { ..idle("b"), battery: 40 }, example_plan(), 2m)
  expect fleet.covers_a(2m)
}

test "one that was told to install is out until it's healthy on the new version" {
  var fleet = pair()
  fleet.start_install("b", "2.0", Install { since: 0s, length: 15m })
  expect not fleet.covers_a(0s)

  for check_in in [idle("b"), unhealthy(updated("b")), idle("b")] {
    fleet.hear(check_in, example_plan(), 1m)
    expect not fleet.covers_a(1m)
  }

  fleet.hear(updated("b"), example_plan(), 2m)
  expect fleet.covers_a(2m)
}

test "one that didn't install is back at its first check-in after the permission ends" {
  var fleet = pair()
  fleet.start_install("b", "2.0", Install { since: 0s, length: 15m })
  fleet.hear(idle("b"), example_plan(), 14m)
  expect not fleet.covers_a(15m)

  fleet.hear(idle("b"), example_plan(), 15m)
  expect fleet.covers_a(15m)
}
