import ./fleet { Install, Terminal }

fn installing_for(length: Duration, is_forgotten: Bool = true) -> Terminal {
  install = Install { since: 0s, length }
  Terminal { model: "P400", shop: "airport", version: "1.0", install, is_forgotten }
}

test "each permission ends on time and only once, however long the others last" {
  var fleet = Fleet.new()
  fleet.put("middling", installing_for(10m))
  fleet.put("long", installing_for(15m))
  fleet.put("short", installing_for(5m))
  fleet.put("known", installing_for(5m, is_forgotten: false))

  var installs = ForgottenInstalls.of(fleet)
  expect installs.expire(5m - 1ms) == []
  expect installs.expire(5m) == ["short"]
  expect installs.expire(15m) == ["middling", "long"]
  expect installs.expire(1h) == []
}
