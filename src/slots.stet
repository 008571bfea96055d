// The download slots, which all models share. A terminal holds one until it has downloaded the
// update, or until its time is up.

pub type Slots {
  limit: Size,
  download_time: Duration,
  pub readonly holders: Map<Text, Duration> = Map(),  // when each one's time is up

  // A terminal that ran out of time sits out a turn, or one with a bad line could keep a slot
  // forever. This says when it may ask again.
  resting: Map<Text, Duration> = Map(),
}
  claim every method { @holders.size <= max(@limit, old @holders.size) }

// `holders` are downloading from before a restart. They keep their slots, even if there are now
// fewer to give.
pub fn Slots.new(limit: Size, download_time: Duration, holders: [Text] = []) -> Slots {
  Slots { limit, download_time, holders: Map.of(holders, id => (id, download_time)) }
}

pub fn Slots.is_resting(self, id: Str) -> Bool { @resting.has(id) }

pub fn Slots.has_room_for(self, id: Str) -> Bool { @holders.has(id) or @holders.size < @limit }

// Returns when the terminal's time is up. Asking again doesn't extend it.
pub fn Slots.hold(edit self, id: Str, now: Duration) -> Duration {
  require @has_room_for(id)

  @holders.get_or_insert(id, now + @download_time)
}

pub fn Slots.release(edit self, id: Str) { @holders.swap_remove(id) }

// Frees the slots whose time is up, and returns the terminals that held them.
pub fn Slots.expire(edit self, now: Duration) -> List<Text> {
  var expired = List<Text>()
  for id, deadline in @holders {
    if deadline <= now {
      expired.push(id)
      @resting[id] = deadline + @download_time
    }
  }

  @holders.retain((_, deadline) => now < deadline)
  @resting.retain((_, until) => now < until)
  expired
}
