// One terminal's trial of an update, from being told to install it until it has passed or failed.
import ./plan { Plan, Timing }
import ./timekeeping { Now, Stopwatch }

// A terminal that comes back on its old version is told once more, since the first answer may never
// have reached it.
const max_tries = 2

pub type Failure =
  | silent
  | unhealthy
  | not_installed  // It's still on its old version after both tries.
  | reverted       // It left the new version.

pub type Stage =
  | installing
  | observing
  | passed
  | failed(Failure)
  | withdrawn(has_passed: Bool)  // Nothing is expected of it. See retirement.stet.

// What a check-in shows about the update.
pub type Sighting =
  | still_installing  // It isn't back yet, and still has time.
  | healthy           // It's healthy on the new version.
  | unhealthy
  | old_version  // It's healthy on some other version.

// What a check-in says of the terminal's sales.
pub data Sales { total: Size?, unsent: Size }

// The count that a run's sales are measured from, and the last that the terminal gave.
pub data Counts { start: Size, latest: Size }

// An unbroken run of healthy check-ins on the new version.
pub data Run {
  length: Duration = 0s,  // the sum of the gaps between them
  counts: Counts? = none,
}

// The starting count is the first in the run, or the last that was lower than the one before.
pub spec fn counts_after(total: Size?, before: Counts?) -> Counts? {
  count = total else return before
  was = before else return Counts { start: count, latest: count }
  Counts { start: if count < was.latest { count } else { was.start }, latest: count }
}

// A count that falls was reset, so the sales before it can't be told.
fn Run.note_count(edit self, count: Size) {
  start = if @counts is some(was) and count >= was.latest { was.start } else { count }
  @counts = Counts { start, latest: count }
}

fn Run.has_enough_sales(self, sales: Sales, min_sales: Size) -> Bool {
  if min_sales == 0 { return true }
  sales.total is some(total)
    and @counts is some(counts)
    and total - sales.unsent - counts.start >= min_sales
}

pub type Trial {
  pub readonly stage: Stage,
  pub readonly tries: Size,
  pub readonly silence: Stopwatch,  // the time that counts since its last check-in
  pub readonly run: Run? = none,
  pub readonly earlier_failure: Failure? = none,  // from before it was withdrawn
}
  claim if @stage is :installing | :withdrawn(_) { @run is none }

  // A failure is final, and one from before the trial was withdrawn is never forgotten.
  claim every method { @earlier_failure == old @earlier_failure }
  claim every method {
    if (old self).has_failed() { @has_failed() }
  }

pub fn Trial.new(now: Duration) -> Trial {
  Trial { stage: :installing, tries: 1, silence: :running(now) }
}

pub fn Trial.restore(stage: Stage, tries: Size, earlier_failure: Failure?) -> Trial {
  Trial { stage, tries, silence: :running(0s), earlier_failure }
}

pub fn Trial.has_passed(self) -> Bool { @stage is :passed | :withdrawn(has_passed: true) }
pub fn Trial.has_failed(self) -> Bool { @stage is :failed(_) }
pub fn Trial.is_open(self) -> Bool { @stage is :installing | :observing }
pub fn Trial.is_withdrawn(self) -> Bool { @stage is :withdrawn(_) }
pub fn Trial.has_ever_failed(self) -> Bool { @has_failed() or @earlier_failure is not none }
pub fn Trial.has_try_left(self) -> Bool { @tries < max_tries }

// Whether it's still being observed, though its run was long enough at its latest check-in.
pub fn Trial.has_had_time_to_pass(self, timing: Timing) -> Bool {
  @stage is :observing and @run is some(run) and run.length >= timing.observation
}

pub fn Trial.try_again(edit self, now: Duration) {
  @tries += 1
  if @stage == :withdrawn(has_passed: false) { (@stage, @silence) = (:installing, :running(now)) }
}

pub fn Trial.end_run(edit self) { @run = none }

pub fn Trial.is_overdue(self, timing: Timing, now: Duration) -> Bool {
  @is_open() and @silence.elapsed(now) > timing.silence_limit
}

pub fn Trial.fail_for_silence(edit self) { @stage = :failed(:silent) }

// Whether its silence is paused just when the shop is shut, unless it's already too long.
pub spec fn Trial.keeps_to_hours(self, shop: Str, plan: Plan, now: Now) -> Bool {
  (@silence is :paused(_))
    == (plan.is_shut_at(shop, now.wall)
      and @silence.elapsed(now.uptime) <= plan.timing.silence_limit)
}

pub spec fn Trial.has_followed_hours(
  self,
  was: Trial,
  shop: Str,
  plan: Plan,
  before: Now,
  now: Now,
) -> Bool {
  if was.stage is not :observing { return self == was }
  @stage == was.stage
    and @tries == was.tries
    and @run == was.run
    and @keeps_to_hours(shop, plan, now)
    and @silence.elapsed(now.uptime)
      == was.silence.elapsed(before.uptime) + timekeeping.counted_time(plan, shop, before, now)
}

// Brings the silence of a terminal that's being observed up to date, by its shop's hours.
pub fn Trial.follow_hours(edit self, shop: Str, plan: Plan, before: Now, now: Now) {
  claim @has_followed_hours(old self, shop, plan, before, now)

  if @stage is not :observing { return }
  length = @silence.elapsed(before.uptime) + timekeeping.time_not_shut(plan, shop, before, now)

  // One that was already overdue when its shop shut is left running, so that it's found and failed.
  @silence = if plan.is_shut_at(shop, now.wall) and length <= plan.timing.silence_limit {
    :paused(length)
  } else {
    Stopwatch.running_from(length, now.uptime)
  }
}

// All that a check-in does to a trial, for the gate's proofs to go on from.
pub spec fn Trial.has_observed(
  self,
  was: Trial,
  sighting: Sighting,
  sales: Sales,
  min_sales: Size,
  timing: Timing,
  now: Duration,
) -> Bool {
  if was.has_failed() { return self == was }
  if @tries != was.tries or @silence != :running(now) { return false }

  if sighting is :healthy {
    run = @run else return false
    gap = was.silence.elapsed(now)
    so_far = if gap <= timing.offline_after { was.run } else { none }
    is_earned = run.length >= timing.observation and run.has_enough_sales(sales, min_sales)
    run.length == (if so_far is some(before) { before.length + gap } else { 0s })
      and run.counts == counts_after(sales.total, so_far?.counts)
      and @stage
        == if was.stage is :passed | :withdrawn(has_passed: true) or is_earned {
          :passed
        } else {
          :observing
        }
  } else if was.is_withdrawn() {
    @stage == :withdrawn(has_passed: false)
  } else if was.stage is :installing
      and (sighting is :still_installing or (sighting is :old_version and was.tries < 2)) {
    @stage is :installing
  } else {
    @has_failed()
  }
}

pub fn Trial.observe(
  edit self,
  sighting: Sighting,
  sales: Sales,
  min_sales: Size,
  timing: Timing,
  now: Duration,
) {
  // It passes at a healthy check-in that ends a run as long as the observation period, with
  // enough sales, and no sooner.
  claim if not (old self).has_passed() {
    @has_passed()
      == (not (old self).has_failed()
        and sighting is :healthy
        and @run is some(run)
        and run.length >= timing.observation
        and run.has_enough_sales(sales, min_sales))
  }

  // A run either starts now, or goes on from the last check-in. It has only healthy check-ins, and
  // no spell offline.
  claim if not @has_failed() and @run is some(run) {
    sighting is :healthy
      and if old @run is some(was) and (old @silence).elapsed(now) <= timing.offline_after {
        run.length == was.length + (old @silence).elapsed(now)
      } else {
        run.length == 0s
      }
  }

  // Its sales only count from within the run.
  claim if not @has_failed() and @run is some(run) {
    run.counts == counts_after(
      sales.total,
      if (old @silence).elapsed(now) <= timing.offline_after { (old @run)?.counts } else { none },
    )
  }

  // An update that can't sell, or can't send, never passes in a wave that asks for sales.
  claim if min_sales > 0 and @has_passed() and not (old self).has_passed() {
    (old @run)?.counts is some(counts)
      and sales.total is some(total)
      and total >= counts.latest
      and total >= counts.start + sales.unsent + min_sales
  }

  claim @has_failed() or @silence == :running(now)
  claim if sighting is :unhealthy { @has_failed() or (old self).is_withdrawn() }
  claim @has_observed(old self, sighting, sales, min_sales, timing, now)

  if @has_failed() { return }

  // Nobody knows how it was doing while it was offline, so that time doesn't count.
  gap = @silence.elapsed(now)
  if gap > timing.offline_after { @run = none }
  @silence = :running(now)

  // A terminal that returns may have been through anything, so that says nothing of the update. But
  // once it's healthy on the update, it's judged like any other.
  if @is_withdrawn() and sighting is not :healthy {
    @stage = :withdrawn(has_passed: false)
    return
  }

  match sighting {
    :healthy => {
      var run = if @run is some(was) { Run { ..was, length: was.length + gap } } else { Run {} }
      if sales.total is some(count) { run.note_count(count) }
      is_done = run.length >= timing.observation and run.has_enough_sales(sales, min_sales)
      @stage = if @has_passed() or is_done { :passed } else { :observing }
      @run = run
    }
    :unhealthy => @stage = :failed(:unhealthy)
    :still_installing | :old_version => if @stage is not :installing {
      @stage = :failed(:reverted)
    } else if sighting is :old_version and not @has_try_left() {
      @stage = :failed(:not_installed)
    }
  }
}
