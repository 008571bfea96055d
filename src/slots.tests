import ./support/samples { idle, ready, updated }

test "a slot is free again once its download is done" {
  var slots = Slots.new(2, 30m)
  expect slots.hold("a", "2.0", 0s) == 30m and slots.hold("b", "2.0", 1m) == 31m
  expect slots.has_room_for("a") and not slots.has_room_for("c")

  slots.release_if_done(each(idle("a"), CheckIn { ..idle("a"), downloaded: "1.9" }, ready("c")))
  expect not slots.has_room_for("c")

  slots.release_if_done(each(ready("a"), updated("a")))
  expect slots.has_room_for("c") and not slots.is_resting("a")
}

test "a terminal that never finishes loses its slot, and sits out a turn" {
  var slots = Slots.new(1, 30m)
  expect slots.hold("a", "2.0", 0s) == 30m and slots.hold("a", "2.0", 29m) == 30m
  expect slots.expire(30m - 1ms) == [] and not slots.has_room_for("b")
  expect slots.expire(30m) == ["a"] and slots.has_room_for("b")
  expect slots.expire(59m) == [] and slots.is_resting("a")
  expect slots.expire(60m) == [] and not slots.is_resting("a")
}

expect not Slots.new(0, 30m).has_room_for("a")
