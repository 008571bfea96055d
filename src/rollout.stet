// One model's rollout, which grows a wave at a time, and halts if too many terminals fail.
import ./fleet { Fleet }
import ./plan { Plan, Timing, Update, Wave }
import ./timekeeping { Now }
import ./trial { Sales, Sighting, Trial }

pub type Rollout {
  pub readonly update: Update,
  pub readonly timing: Timing,
  pub readonly trials: Map<Text, Trial> = Map(),  // one for each terminal that was told to install
  pub readonly passed: Size = 0,
  pub readonly failed: Size = 0,

  // The most terminals that have stood as passed at once, while the rollout wasn't halted. This
  // chooses the wave, so a plan whose waves were edited still only gets what has been earned.
  pub readonly credit: Size = 0,

  // No open trial's silence runs from before this, so there's seldom a need to search them.
  oldest_heard: Duration = 0s,
}
  // No terminal is counted twice, and no failure is missed.
  claim @passed
    == @trials.count((_, trial) => trial.stage is :passed | :withdrawn(has_passed: true))
  claim @failed
    == @trials.count((_, trial) => trial.stage is :failed(_) or trial.earlier_failure is not none)
  claim every _, trial in @trials {
    if trial.is_open() and trial.silence is :running(since) { @oldest_heard <= since }
  }

  // Silence is only paused for a model that goes by opening hours, and never once it's too long.
  claim every _, trial in @trials {
    if trial.is_open() and trial.silence is :paused(length) {
      @update.open_hours_only and trial.stage is :observing and length <= @timing.silence_limit
    }
  }

  // A terminal keeps its place, so the size of `trials` is all that were ever told to install.
  claim every method {
    every id, _ in old @trials { @trials.has(id) }
  }

  claim every method { @failed >= old @failed }

  // It only earns credit for terminals that have passed.
  claim every method {
    @credit == old @credit or (old @credit < @credit and @credit == @passed)
  }

  // Rule 15, earned waves. Unless it's halted, it has credit for every pass.
  claim @passed <= @credit or halts(@update, @credit, @failed)

  // A halt is final, and nobody is admitted after it, or beyond the wave's size.
  claim every method {
    if (old self).is_halted() {
      @is_halted() and @credit == old @credit and @trials.size == old @trials.size
    }
  }
  claim every method {
    if @trials.size > old @trials.size and @wave().size is some(size) { @trials.size <= size }
  }

// Whether these are too many failures for the wave that this credit has reached. The claims judge
// `has_too_many_failures` by this, so the two stay apart.
pub spec fn halts(update: Update, credit: Int, failed: Int) -> Bool {
  update.waves.find_last_where(wave => wave.after_passed <= credit) is some(index)
    and failed > update.waves[index].max_failures
}

pub fn Rollout.new(update: Update, timing: Timing) -> Rollout { Rollout { update, timing } }

pub fn Rollout.restore(
  update: Update,
  timing: Timing,
  credit: Size,
  take trials: Map<Text, Trial>,
) -> Rollout {
  proved require every _, trial in trials { trial.silence == :running(0s) }

  passed = trials.count((_, trial) => trial.has_passed())
  failed = trials.count((_, trial) => trial.has_ever_failed())

  // The plan may have lifted a halt, during which some of them passed.
  earned = credit_after(update, credit, passed, failed)
  Rollout { update, timing, trials, passed, failed, credit: earned }
}

// Passes earn nothing during a halt, even if the next wave would allow the failures.
fn credit_after(update: Update, credit: Size, passed: Size, failed: Size) -> Size {
  claim result == if halts(update, credit, failed) { credit } else { max(credit, passed) }

  if has_too_many_failures(update, credit, failed) { credit } else { max(credit, passed) }
}

fn has_too_many_failures(update: Update, credit: Size, failed: Size) -> Bool {
  failed > update.waves[wave_index_for(update, credit)].max_failures
}

fn wave_index_for(update: Update, credit: Size) -> Size {
  update.waves.find_last_where(wave => wave.after_passed <= credit)
    else panic("the first wave needs no passes")
}

pub fn Rollout.wave_index(self) -> Size {
  claim result < @update.waves.size and @update.waves[result].after_passed <= @credit
  claim every later in result + 1..@update.waves.size {
    @update.waves[later].after_passed > @credit
  }

  wave_index_for(@update, @credit)
}

pub fn Rollout.wave(self) -> Wave { @update.waves[@wave_index()] }

pub fn Rollout.is_halted(self) -> Bool { has_too_many_failures(@update, @credit, @failed) }

// A terminal keeps its place in the wave, even if it fails.
pub fn Rollout.has_room_for(self, id: Str) -> Bool {
  size = @wave().size else return true
  @trials.has(id) or @trials.size < size
}

// Whether the terminal was told to install, and has either failed or has yet to pass.
pub fn Rollout.has_trial_without_pass(self, id: Str) -> Bool {
  @trials.get(id) is some(trial) and not trial.has_passed()
}

// Whether the terminal was never told to install, or else its trial was withdrawn.
pub fn Rollout.is_newcomer(self, id: Str) -> Bool {
  trial = @trials.get(id) else return true
  trial.is_withdrawn()
}

pub fn Rollout.start_trial(edit self, id: Str, now: Duration) {
  proved require not @is_halted() and @has_room_for(id)

  if edit @trials.get(id) is some(trial) {
    trial.try_again(now)
  } else {
    @trials[id] = Trial.new(now)
  }

  @oldest_heard = min(@oldest_heard, now)
}

pub fn Rollout.observe(edit self, id: Str, sighting: Sighting, sales: Sales, now: Duration) {
  claim every other: Text {
    if other == id and (old @trials).get(id) is some(was) {
      @trials.get(id) is some(trial)
        and trial.has_observed(was, sighting, sales, (old self).wave().min_sales, @timing, now)
    } else {
      @trials.get(other) == (old @trials).get(other)
    }
  }

  min_sales = @wave().min_sales
  edit trial = @trials.get(id) else return
  (had_passed, had_failed) = (trial.has_passed(), trial.has_ever_failed())
  trial.observe(sighting, sales, min_sales, @timing, now)
  @oldest_heard = min(@oldest_heard, now)

  if trial.has_passed() and not had_passed { @passed += 1 }
  if had_passed and not trial.has_passed() { @passed -= 1 }
  if trial.has_ever_failed() and not had_failed { @failed += 1 }
  @credit = credit_after(@update, @credit, @passed, @failed)
}

// The terminal's observation starts again at its next good check-in.
pub fn Rollout.interrupt(edit self, id: Str) {
  if edit @trials.get(id) is some(trial) { trial.end_run() }
}

// For a terminal that has just named this shop.
pub fn Rollout.follow_hours(edit self, id: Str, shop: Str, plan: Plan, now: Now) {
  proved require plan.timing == @timing
  claim @credit == old @credit and @passed == old @passed
  claim every other: Text {
    if other == id and @update.open_hours_only and (old @trials).get(id) is some(was) {
      @trials.get(id) is some(trial) and trial.has_followed_hours(was, shop, plan, now, now)
    } else {
      @trials.get(other) == (old @trials).get(other)
    }
  }

  if not @update.open_hours_only { return }
  edit trial = @trials.get(id) else return
  trial.follow_hours(shop, plan, now, now)
  if trial.silence is :running(since) { @oldest_heard = min(@oldest_heard, since) }
}

// For when shops may have opened or shut between the two times.
pub fn Rollout.follow_all_hours(edit self, fleet: Fleet, plan: Plan, before: Now, now: Now) {
  proved require plan.timing == @timing
  claim every id: Text {
    if @update.open_hours_only and (old @trials).get(id) is some(was) {
      @trials.get(id) is some(trial)
        and fleet.terminals.get(id) is some(terminal)
        and trial.has_followed_hours(was, terminal.shop, plan, before, now)
    } else {
      @trials.get(id) == (old @trials).get(id)
    }
  }

  if not @update.open_hours_only { return }
  for id, edit trial in @trials {
    trial.follow_hours(fleet.terminals[id].shop, plan, before, now)
    if trial.silence is :running(since) { @oldest_heard = min(@oldest_heard, since) }
  }
}

// Whether the only change is that the open trials which had been silent for too long have failed,
// if their terminals' permissions have ended.
spec fn Rollout.is_expired_from(self, earlier: Rollout, fleet: Fleet, now: Duration) -> Bool {
  @credit == earlier.credit
    and (every id, _ in @trials { earlier.trials.has(id) })
    and every id, was in earlier.trials {
      @trials.get(id) is some(trial)
        and is_expired(trial, was, earlier.timing, has_time_left(fleet, id, now), now)
    }
}

pub spec fn is_expired(
  trial: Trial,
  was: Trial,
  timing: Timing,
  is_excused: Bool,
  now: Duration,
) -> Bool {
  if was.stage is :installing | :observing
      and was.silence.elapsed(now) > timing.silence_limit
      and not is_excused {
    trial.stage == :failed(:silent) and trial.silence == was.silence
  } else {
    trial == was
  }
}

pub spec fn has_time_left(fleet: Fleet, id: Str, now: Duration) -> Bool {
  fleet.terminals.get(id) is some(terminal)
    and terminal.install is some(install)
    and now - install.since < install.length
}

// Fails the terminals that have been silent for too long, and returns them. A permission from
// before a restart may outlast the plan's silence limit, and its terminal has until it ends.
pub fn Rollout.expire(edit self, fleet: Fleet, now: Duration) -> List<Text> {
  claim every id, trial in @trials {
    not trial.is_overdue(@timing, now) or has_time_left(fleet, id, now)
  }

  claim @is_expired_from(old self, fleet, now)

  if now - @oldest_heard <= @timing.silence_limit { return [] }

  var silent = List<Text>(), oldest_heard = now
  for id, edit trial in @trials {
    invariant every other, was in old @trials {
      @trials.get(other) is some(latest)
        and if _rest.has(other) {
          latest == was
        } else {
          is_expired(latest, was, @timing, has_time_left(fleet, other, now), now)
            and if latest.is_open() and latest.silence is :running(since) { oldest_heard <= since }
        }
    }

    if trial.is_overdue(@timing, now) and not fleet.is_installing(id, now) {
      if not trial.has_ever_failed() { @failed += 1 }
      trial.fail_for_silence()
      silent.push(id)
    } else if trial.is_open() and trial.silence is :running(since) {
      oldest_heard = min(oldest_heard, since)
    }
  }

  @oldest_heard = oldest_heard
  silent
}
