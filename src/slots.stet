// The download slots, which all models share. A terminal holds one until it has downloaded the
// update, or until its time is up.
import ./fleet { CheckIn }

// A slot keeps its version and its length, even if a restart brings a plan with others.
pub data Slot {
  version: Text?,  // what's being downloaded, unless the slot is from a journal that didn't say
  length: Duration,
  deadline: Duration,
}

pub type Slots {
  pub readonly limit: Size,
  pub readonly download_time: Duration,
  pub readonly holders: Map<Text, Slot>,

  // A terminal that ran out of time sits out a turn, or one with a bad line could keep a slot
  // forever. This says when it may ask again.
  resting: Map<Text, Duration> = Map(),
}
  claim every method { @holders.size <= max(@limit, old @holders.size) }

// `holders` are downloading from before a restart. They keep their slots, even if there are now
// fewer to give.
pub fn Slots.new(
  limit: Size,
  download_time: Duration,
  take holders: Map<Text, Slot> = Map(),
) -> Slots {
  Slots { limit, download_time, holders }
}

pub fn Slots.is_resting(self, id: Str) -> Bool { @resting.has(id) }

pub fn Slots.has_room_for(self, id: Str) -> Bool { @holders.has(id) or @holders.size < @limit }

// Returns when the terminal's time is up. Asking again doesn't extend it.
pub fn Slots.hold(edit self, id: Str, version: Str, now: Duration) -> Duration {
  proved require @has_room_for(id)

  fresh = Slot { version: none, length: @download_time, deadline: now + @download_time }
  edit slot = @holders.get_or_insert(id, fresh)
  if slot.version != version { slot.version = version }
  slot.deadline
}

// Frees the terminal's slot, if it now runs or has downloaded the version that the slot is for.
pub fn Slots.release_if_done(edit self, check_in: CheckIn) {
  slot = @holders.get(check_in.terminal) else return
  if slot.version is some(version)
      and (check_in.downloaded == version or check_in.version == version) {
    @holders.swap_remove(check_in.terminal)
  }
}

// Frees the slots whose time is up, and returns the terminals that held them.
pub fn Slots.expire(edit self, now: Duration) -> List<Text> {
  claim every id: Text {
    @holders.get(id)
      == if (old @holders).get(id) is some(slot) and now < slot.deadline { slot } else { none }
  }

  var expired = List<Text>()
  for id, slot in @holders {
    if slot.deadline <= now {
      expired.push(id)
      @resting[id] = slot.deadline + @download_time
    }
  }

  @holders.retain((_, slot) => now < slot.deadline)
  @resting.retain((_, until) => now < until)
  expired
}
