// The terms in which the gate's claims state the rules in NOTES.md. They're written apart from the
// code that they judge, and mustn't be merged with it.
//
// Where there are two gates, `earlier` is the one before a check-in, and `self` the one after it.
part of gate

// Terms that several rules use.

spec fn Gate.trial_of(self, model: Str, id: Str) -> Trial? {
  rollout = @rollouts.get(model) else return none
  rollout.trials.get(id)
}

// Whether it's healthy on the version that the plan names.
spec fn is_good(check_in: CheckIn, plan: Plan) -> Bool {
  check_in.healthy
    and plan.updates.get(check_in.model) is some(update)
    and check_in.version == update.version
}

spec fn may_be_installing(terminal: Terminal, now: Now) -> Bool {
  terminal.install is some(install) and now.uptime - install.since < install.length
}

// Whether it has checked in just now, or within `offline_after`.
spec fn Gate.is_online(self, id: Str) -> Bool {
  @fleet.terminals.get(id) is some(terminal)
    and terminal.reading is some(reading)
    and (reading.at == @now.uptime or @now.uptime - reading.at <= @plan.timing.offline_after)
}

// What's known of the terminal is what it has just said, and no other terminal has changed.
spec fn Gate.has_heard(self, earlier: Gate, check_in: CheckIn) -> Bool {
  @fleet.terminals.get(check_in.terminal) is some(terminal)
    and not terminal.is_forgotten
    and terminal.model == check_in.model
    and terminal.shop == check_in.shop
    and terminal.version == check_in.version
    and terminal.reading is some(reading)
    and reading.at == @now.uptime
    and reading.is_healthy == check_in.healthy
    and reading.battery == check_in.battery
    and reading.unsent_sales == check_in.unsent_sales
    and reading.downloaded == check_in.downloaded
    and every id: Text {
      id == check_in.terminal or @fleet.terminals.get(id) == earlier.fleet.terminals.get(id)
    }
}

// Rule 2, cover, and rule 12, retired neighbors: a shop keeps a terminal to sell with.

spec fn Gate.is_known(self, id: Str, terminal: Terminal) -> Bool {
  not @plan.retired.has(id) and not terminal.is_forgotten
}

spec fn can_sell(terminal: Terminal, plan: Plan, now: Now) -> Bool {
  terminal.install is none
    and terminal.reading is some(reading)
    and reading.is_healthy
    and now.uptime - reading.at <= plan.timing.offline_after
}

spec fn Gate.has_cover(self, id: Str, shop: Str) -> Bool {
  any other, terminal in @fleet.terminals {
    other != id
      and @is_known(other, terminal)
      and terminal.shop == shop
      and can_sell(terminal, @plan, @now)
      and terminal.reading is some(reading)
      and reading.battery >= @plan.min_battery
      and not @is_untried(other, terminal.version)
  }
}

// Whether the version is one of the plan's updates, which the terminal was given and hasn't passed.
spec fn Gate.is_untried(self, id: Str, version: Str) -> Bool {
  any _, rollout in @rollouts {
    rollout.update.version == version
      and rollout.trials.get(id) is some(trial)
      and trial.stage is not :passed | :withdrawn(has_passed: true)
  }
}

spec fn Gate.has_long_been_unhealthy(self, id: Str) -> Bool {
  @fleet.terminals.get(id) is some(terminal)
    and terminal.reading is some(reading)
    and not reading.is_healthy
    and reading.unhealthy_since is some(since)
    and reading.at - since >= @plan.timing.silence_limit
}

// A healthy check-in ends a span of unhealthy ones. An unhealthy one carries it on, unless there's
// no reading to go on from, as after a restart or a rejected line, or the terminal was offline.
spec fn Gate.times_ill_health(self, earlier: Gate, check_in: CheckIn) -> Bool {
  terminal = @fleet.terminals.get(check_in.terminal) else return false
  reading = terminal.reading else return false
  if check_in.healthy { return reading.unhealthy_since is none }

  if earlier.fleet.terminals.get(check_in.terminal) is some(was)
      and was.reading is some(last)
      and last.unhealthy_since is some(since)
      and @now.uptime - last.at <= @plan.timing.offline_after {
    reading.unhealthy_since == since
  } else {
    reading.unhealthy_since == @now.uptime
  }
}

// Whether another terminal in the shop holds a permission to install, or was given one of the
// plan's updates and hasn't passed, unless that trial is withdrawn.
spec fn Gate.has_neighbor_at_risk(self, id: Str, shop: Str) -> Bool {
  any other, terminal in @fleet.terminals {
    other != id
      and @is_known(other, terminal)
      and terminal.shop == shop
      and (may_be_installing(terminal, @now) or @has_yet_to_pass(other))
  }
}

spec fn Gate.has_yet_to_pass(self, id: Str) -> Bool {
  any _, rollout in @rollouts {
    rollout.trials.get(id) is some(trial) and trial.stage is not :passed | :withdrawn(_)
  }
}

// The terminal is no longer counted on, and what's remembered is the permission that it was given.
spec fn Gate.has_sent_away(self, id: Str, permission: Permission) -> Bool {
  @fleet.terminals.get(id) is some(terminal)
    and not can_sell(terminal, @plan, @now)
    and terminal.given_version == permission.version
    and terminal.install == Install { since: @now.uptime, length: @plan.timing.install_time }
    and permission.until == @now.wall + @plan.timing.install_time
}

// A terminal is away until it checks in healthy on the version that it was given, or checks in
// after its permission has ended.
spec fn Gate.is_still_away(self, check_in: CheckIn) -> Bool {
  @fleet.terminals.get(check_in.terminal) is some(terminal)
    and may_be_installing(terminal, @now)
    and not (check_in.healthy and terminal.given_version == check_in.version)
}

// Until then, its permission is remembered as it was given.
spec fn Gate.keeps_away(self, earlier: Gate, check_in: CheckIn) -> Bool {
  if not earlier.is_still_away(check_in) { return true }

  earlier.fleet.terminals.get(check_in.terminal) is some(was)
    and @fleet.terminals.get(check_in.terminal) is some(terminal)
    and terminal.install == was.install
    and terminal.given_version == was.given_version
}

// Rule 3, growth: a terminal passes only after the whole observation period.

// No other trial has changed, except that one of this terminal's may have lost its run, and may go
// by another shop's hours.
spec fn Gate.leaves_other_trials(self, earlier: Gate, own_model: Str, own_id: Str) -> Bool {
  every model: Text {
    every id: Text {
      @trial_of(model, id) == earlier.trial_of(model, id)
        or (id == own_id
          and (model == own_model
            or @has_only_lost_run(earlier, model, id)
            or @has_only_moved(earlier, model, id)))
    }
  }
}

spec fn Gate.has_only_lost_run(self, earlier: Gate, model: Str, id: Str) -> Bool {
  earlier.trial_of(model, id) is some(was)
    and @trial_of(model, id) is some(trial)
    and trial.stage == was.stage
    and trial.tries == was.tries
    and trial.silence == was.silence
    and trial.run is none
}

// A trial begins from nothing, and only when the terminal is told to install.
spec fn Gate.begins_trial_afresh(self, earlier: Gate, check_in: CheckIn, answer: Answer) -> Bool {
  if earlier.trial_of(check_in.model, check_in.terminal) is not none { return true }
  trial = @trial_of(check_in.model, check_in.terminal) else return answer is not :install(_)
  answer is :install(_)
    and trial.stage is :installing
    and trial.tries == 1
    and trial.silence == :running(@now.uptime)
}

// By the gate's own time, a run of good check-ins either starts now or goes on with no spell
// offline. The terminal passes once that has lasted the plan's observation period, with the sales
// that the current wave asks for, and no sooner.
spec fn Gate.observes_in_full(self, earlier: Gate, check_in: CheckIn) -> Bool {
  was = earlier.trial_of(check_in.model, check_in.terminal) else return true
  trial = @trial_of(check_in.model, check_in.terminal) else return false
  if trial.stage is :failed(_) { return true }
  if was.stage is :failed(_) or trial.silence.elapsed(@now.uptime) != 0s { return false }

  run = trial.run else return was.stage is :passed or trial.stage is not :passed
  gap = was.silence.elapsed(@now.uptime)
  rollout = earlier.rollouts.get(check_in.model) else return false
  goes_on = gap <= @plan.timing.offline_after
    and (not rollout.update.open_hours_only or earlier.stays_in_known_shop(check_in))
  so_far = if goes_on { was.run } else { none }
  is_earned =
    run.length >= @plan.timing.observation and shows_sales(check_in, run, rollout.wave().min_sales)
  is_good(check_in, @plan)
    and run.length == (if so_far is some(before) { before.length + gap } else { 0s })
    and run.counts == counts_after(check_in.total_sales, so_far?.counts)
    and (was.stage is :passed | :withdrawn(has_passed: true)
      or (trial.stage is :passed) == is_earned)
}

// In whichever rollout a terminal is being observed, its run only outlasts a check-in that shows it
// healthy on that rollout's update.
spec fn Gate.keeps_only_good_runs(self, check_in: CheckIn) -> Bool {
  every model: Text {
    if @trial_of(model, check_in.terminal) is some(trial)
        and trial.stage is :observing
        and trial.run is not none {
      model == check_in.model and is_good(check_in, @plan)
    }
  }
}

// Rule 4, waves and halts: every place, try and failure is counted.

// Some wave of the plan that has been earned allows the failures so far, and has a place for a
// terminal that didn't have one.
spec fn Gate.is_within_a_wave(self, earlier: Gate, model: Str, id: Str) -> Bool {
  update = @plan.updates.get(model) else return false
  rollout = @rollouts.get(model) else return false
  had_place = earlier.trial_of(model, id) is not none
  any wave in update.waves {
    wave.after_passed <= rollout.credit
      and rollout.failed <= wave.max_failures
      and (if not had_place and wave.size is some(size) { rollout.trials.size <= size })
  }
}

// Each permission to install uses up one of two tries, and nothing else does.
spec fn Gate.counts_tries(self, earlier: Gate, check_in: CheckIn, answer: Answer) -> Bool {
  was = earlier.trial_of(check_in.model, check_in.terminal) else return true
  trial = @trial_of(check_in.model, check_in.terminal) else return false
  if answer is not :install(_) { return trial.tries == was.tries }
  trial.tries == was.tries + 1 and trial.tries <= 2 and trial.stage is :installing
}

// One that's back without the update has either failed, or has a try left, or is withdrawn.
spec fn Gate.has_failed_or_may_retry(self, check_in: CheckIn) -> Bool {
  if @trial_of(check_in.model, check_in.terminal) is some(trial)
      and @fleet.terminals.get(check_in.terminal) is some(terminal)
      and terminal.install is none
      and @rollouts.get(check_in.model)?.update.version != terminal.version {
    trial.stage is :failed(_) | :withdrawn(has_passed: false)
      or (trial.stage is :installing and trial.tries < 2)
  } else {
    true
  }
}

// Any check-in but a good one fails a terminal that has come back. One that hasn't fails if its
// permission has ended, and it's unhealthy or has had both tries. A withdrawn trial is let off.
spec fn Gate.counts_failure(self, earlier: Gate, check_in: CheckIn) -> Bool {
  was = earlier.trial_of(check_in.model, check_in.terminal) else return true
  has_time = earlier.fleet.terminals.get(check_in.terminal) is some(terminal)
    and may_be_installing(terminal, @now)
  may_try_again = check_in.healthy and was.tries < 2
  is_good(check_in, @plan)
    or was.stage is :withdrawn(_)
    or (was.stage is :installing and (has_time or may_try_again))
    or (@trial_of(check_in.model, check_in.terminal) is some(trial) and trial.stage is :failed(_))
}

// An open trial fails once its silence is too long and its terminal's permission has ended. Nothing
// else about a trial changes, except that its silence may go by its shop's hours.
spec fn Gate.fails_only_for_silence(self, earlier: Gate, model: Str, id: Str) -> Bool {
  was = earlier.trial_of(model, id) else return @trial_of(model, id) is none
  trial = @trial_of(model, id) else return false
  terminal = @fleet.terminals.get(id) else return false
  if trial.silence != was.silence and not earlier.goes_by_hours(model, id) { return false }

  if was.stage is :installing | :observing
      and trial.silence.elapsed(@now.uptime) > @plan.timing.silence_limit
      and not may_be_installing(terminal, @now) {
    trial.stage == :failed(:silent)
  } else {
    @has_only_changed_silence(earlier, model, id)
  }
}

// Rule 5, slots: a download holds one until it's done or its time is up.

// The terminal holds a slot for that version, until its permission ends.
spec fn Gate.has_slot_for(self, id: Str, permission: Permission) -> Bool {
  @slots.holders.get(id) is some(slot)
    and slot.version == permission.version
    and permission.until == @now.wall + (slot.deadline - @now.uptime)
}

// The slot lasts the plan's download time from now, which is also the length that a restart keeps.
spec fn Gate.has_new_slot(self, id: Str) -> Bool {
  @slots.holders.get(id) is some(slot)
    and slot.length == @plan.timing.download_time
    and slot.deadline == @now.uptime + slot.length
}

spec fn ends_download(check_in: CheckIn, id: Str, slot: Slot) -> Bool {
  check_in.terminal == id
    and slot.version is some(version)
    and (check_in.downloaded == version or check_in.version == version)
}

spec fn Gate.goes_on_downloading(self, check_in: CheckIn) -> Bool {
  @slots.holders.get(check_in.terminal) is some(slot)
    and not ends_download(check_in, check_in.terminal, slot)
}

// A check-in frees a slot if it shows that the download is done, and only then. The terminal may
// take another at once.
spec fn Gate.frees_only_finished(self, earlier: Gate, check_in: CheckIn, answer: Answer) -> Bool {
  every id, slot in earlier.slots.holders {
    if ends_download(check_in, id, slot) {
      answer is :download(_) or not @slots.holders.has(id)
    } else {
      @slots.holders.get(id) is some(kept)
        and kept.deadline == slot.deadline
        and kept.length == slot.length
        and (kept == slot or (id == check_in.terminal and answer is :download(_)))
    }
  }
}

// Rule 8, rejected lines: none helps a terminal.

// The terminal can't cover for another, and has no time toward a pass.
pub spec fn Gate.is_distrusted(self, id: Str) -> Bool {
  (if @fleet.terminals.get(id) is some(terminal) { terminal.reading is none })
    and every model: Text {
      if @trial_of(model, id) is some(trial) { trial.run is none }
    }
}

// Rule 9, opening hours: time when a shop is shut doesn't count. A run's length is the sum of the
// silences between its check-ins, so these say what counts toward a pass too.

spec fn Gate.goes_by_hours(self, model: Str, id: Str) -> Bool {
  @plan.updates.get(model) is some(update)
    and update.open_hours_only
    and @trial_of(model, id) is some(trial)
    and trial.stage is :observing
}

spec fn Gate.stays_in_known_shop(self, check_in: CheckIn) -> Bool {
  @fleet.terminals.get(check_in.terminal) is some(terminal)
    and terminal.shop == check_in.shop
    and @plan.shops.has(terminal.shop)
}

spec fn Gate.silence_of(self, model: Str, id: Str) -> Duration? {
  trial = @trial_of(model, id) else return none
  trial.silence.elapsed(@now.uptime)
}

// Each silence is paused or running as its shop's hours say, or will be put right before any time
// counts. A new gate keeps to this, and so does each of its steps.
spec fn Gate.keeps_to_hours(self) -> Bool {
  opaque  // Most proofs only pass this on, and needn't look inside it.

  @next_hours_change <= @now.wall or every model: Text {
    every id: Text {
      if @goes_by_hours(model, id)
          and @trial_of(model, id) is some(trial)
          and @fleet.terminals.get(id) is some(terminal) {
        trial.keeps_to_hours(terminal.shop, @plan, @now)
      }
    }
  }
}

// The silence grows by just the shop's open time, or by all of the time if it isn't in the plan. If
// the clock was set, it grows by no more than it would have, and no more than has really passed.
spec fn Gate.counts_open_time(self, earlier: Gate, model: Str, id: Str) -> Bool {
  if not earlier.keeps_to_hours() or not (0s <= earlier.now.uptime <= @now.uptime) { return true }

  was = earlier.silence_of(model, id) else return false
  if was > @plan.timing.silence_limit { return true }  // It's only waiting for a permission to end.

  silence = @silence_of(model, id) else return false
  terminal = @fleet.terminals.get(id) else return false
  elapsed = @now.uptime - earlier.now.uptime
  shop = @plan.shops.get(terminal.shop) else return silence == was + elapsed
  open_time = shop.open_time(earlier.now.wall, earlier.now.wall + elapsed)
  if @now.wall - earlier.now.wall == elapsed {
    silence == was + open_time
  } else {
    was <= silence <= was + min(open_time, elapsed)
  }
}

// However long its shop stays shut, a terminal that wasn't already overdue doesn't fail meanwhile.
spec fn Gate.is_spared_while_shut(self, earlier: Gate, model: Str, id: Str) -> Bool {
  if not earlier.keeps_to_hours() or not (0s <= earlier.now.uptime <= @now.uptime) { return true }

  was = earlier.silence_of(model, id) else return false
  terminal = @fleet.terminals.get(id) else return false
  shop = @plan.shops.get(terminal.shop) else return true
  end = earlier.now.wall + (@now.uptime - earlier.now.uptime)
  was > @plan.timing.silence_limit
    or shop.open_time(earlier.now.wall, end) > 0s
    or @trial_of(model, id)?.stage is some(:observing)
}

spec fn Gate.has_only_changed_silence(self, earlier: Gate, model: Str, id: Str) -> Bool {
  earlier.trial_of(model, id) is some(was)
    and @trial_of(model, id) is some(trial)
    and trial.stage == was.stage
    and trial.tries == was.tries
    and trial.run == was.run
}

spec fn Gate.has_only_moved(self, earlier: Gate, model: Str, id: Str) -> Bool {
  earlier.goes_by_hours(model, id)
    and @goes_by_hours(model, id)
    and @trial_of(model, id)?.tries == earlier.trial_of(model, id)?.tries
    and @trial_of(model, id)?.run is none
    and @silence_of(model, id) == earlier.silence_of(model, id)
}

// Rule 10, sales to pass: they have to be made and sent.

spec fn shows_sales(check_in: CheckIn, run: Run, min_sales: Int) -> Bool {
  min_sales == 0
    or (check_in.total_sales is some(total)
      and run.counts is some(counts)
      and total - check_in.unsent_sales >= counts.start + min_sales)
}

// Rule 14, coming back: a terminal that returns healthy on its update is judged like any other.

// No check-in withdraws a trial, or fails one that's withdrawn. A pass from before the terminal was
// retired only outlasts a good check-in.
spec fn Gate.takes_back_fairly(self, earlier: Gate, check_in: CheckIn) -> Bool {
  was = earlier.trial_of(check_in.model, check_in.terminal) else return true
  trial = @trial_of(check_in.model, check_in.terminal) else return false
  if was.stage is not :withdrawn(_) { return trial.stage is not :withdrawn(_) }
  trial.stage is not :failed(_) | :withdrawn(has_passed: true)
    and if trial.stage is :passed { is_good(check_in, @plan) }
}

// A good check-in never fails a terminal that's back, and it's then being observed or has passed.
// Its trial is no longer withdrawn, so `counts_failure` lets off nothing that it says later.
spec fn Gate.observes_good_check_in(self, earlier: Gate, check_in: CheckIn) -> Bool {
  was = earlier.trial_of(check_in.model, check_in.terminal) else return true
  terminal = earlier.fleet.terminals.get(check_in.terminal) else return false
  is_back = terminal.given_version == check_in.version or not may_be_installing(terminal, @now)
  if was.stage is :failed(_) or not is_back or not is_good(check_in, @plan) { return true }

  @trial_of(check_in.model, check_in.terminal) is some(trial)
    and (trial.stage is :passed
      or (trial.stage is :observing and was.stage is not :passed | :withdrawn(has_passed: true)))
}

// Fixes, which have no rule number: a terminal that an update broke gets the next.

// Whether it runs a version that it was given, and the plan names another.
spec fn Gate.may_need_fix(self, id: Str) -> Bool {
  @fleet.terminals.get(id) is some(terminal)
    and (terminal.given_version == terminal.version
      or terminal.earlier_versions.has(terminal.version))
    and @plan.updates.get(terminal.model)?.version != terminal.version
}
