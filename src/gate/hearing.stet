// What the gate learns from a check-in, and what it stops believing after a rejected line.
part of gate

fn Gate.hear(edit self, check_in: CheckIn) {
  proved require not @plan.retired.has(check_in.terminal)

  // A terminal only counts as healthy by its own word, on the version that's being rolled out.
  claim before Rollout.observe(observed, terminal, seen, _, _) {
    terminal == check_in.terminal
      and (seen is not :healthy
        or (check_in.healthy and check_in.version == observed.update.version))
  }

  // No check-in goes unseen, so a bad one always breaks a run of healthy ones.
  claim if old @rollouts.has(check_in.model) { Rollout.observe called }

  // Hearing a check-in settles the terminal's trial, whatever the answer will be.
  claim @has_heard(old self, check_in)
  claim @times_ill_health(old self, check_in)
  claim @keeps_away(old self, check_in)
  claim @leaves_other_trials(old self, check_in.model, check_in.terminal)
  claim @observes_in_full(old self, check_in)
  claim @keeps_only_good_runs(check_in)
  claim @takes_back_fairly(old self, check_in)
  claim @counts_failure(old self, check_in)
  claim @observes_good_check_in(old self, check_in)
  claim if (old self).keeps_to_hours() { @keeps_to_hours() }
  claim @trial_of(check_in.model, check_in.terminal)?.tries
    == (old self).trial_of(check_in.model, check_in.terminal)?.tries

  claim @has_failed_or_may_retry(check_in)
  claim every id, _ in @slots.holders { (old @slots).holders.has(id) }
  claim every id, slot in (old @slots).holders {
    if ends_download(check_in, id, slot) {
      not @slots.holders.has(id)
    } else {
      @slots.holders.get(id) == slot
    }
  }

  id = check_in.terminal
  keeps_run = not @lacks_steady_hours(check_in)
  @fleet.hear(check_in, @plan, @now.uptime)

  // The steps in this function say what each call has just done, so that every claim above needn't
  // work that out again. Without any one of them, the proof fails or is much slower.
  prove @fleet.terminals.get(id) is some(heard)
    and heard.version == check_in.version
    and (heard.install is not none)
      == ((old @fleet).terminals.get(id) is some(was)
        and may_be_installing(was, @now)
        and not (check_in.healthy and was.given_version == check_in.version))

  @slots.release_if_done(check_in)
  prove every holder, _ in @slots.holders { (old @slots).holders.has(holder) }
  prove every holder, slot in (old @slots).holders {
    @slots.holders.get(holder) == if ends_download(check_in, holder, slot) { none } else { slot }
  }

  // A terminal that names one model shows nothing good about another's update. That isn't a
  // failure, since its id may have gone to new hardware.
  @interrupt_trials(id, spared: if keeps_run { check_in.model } else { none })

  if edit @rollouts.get(check_in.model) is some(rollout) {
    // The claims go by the wave and the shop from before the check-in.
    prove (old @rollouts).get(check_in.model) is some(was)
      and was.wave_index() == rollout.wave_index()
      and was.wave() == rollout.wave()
    prove keeps_run
      == (not rollout.update.open_hours_only or (old self).stays_in_known_shop(check_in))

    // `Rollout.observe` speaks of sightings, and the claims above speak of check-ins.
    sighting = sighting_of(@fleet.terminals[id], check_in, rollout.update)
    prove (sighting is :still_installing) == (@fleet.terminals[id].install is not none)
    prove (sighting is :healthy)
      == (@fleet.terminals[id].install is none and is_good(check_in, @plan))
    prove if sighting is :old_version { check_in.healthy }
    sales = Sales { total: check_in.total_sales, unsent: check_in.unsent_sales }
    rollout.observe(id, sighting, sales, @now.uptime)
  }

  @follow_hours(check_in)
}

fn sighting_of(terminal: Terminal, check_in: CheckIn, update: Update) -> Sighting {
  if terminal.install is not none {
    :still_installing
  } else if not check_in.healthy {
    :unhealthy
  } else if check_in.version == update.version {
    :healthy
  } else {
    :old_version
  }
}

// Whether its model goes by opening hours, and it names a new shop or one that isn't in the plan.
fn Gate.lacks_steady_hours(self, check_in: CheckIn) -> Bool {
  @plan.updates.get(check_in.model) is some(update)
    and update.open_hours_only
    and (@fleet.terminals.get(check_in.terminal)?.shop != check_in.shop
      or not @plan.shops.has(check_in.shop))
}

// From now on, each of the terminal's trials goes by the shop that it has just named.
fn Gate.follow_hours(edit self, check_in: CheckIn) {
  claim every model, was in old @rollouts {
    @rollouts.get(model) is some(kept) and kept.credit == was.credit and kept.passed == was.passed
  }

  claim every model: Text {
    every id: Text {
      if id == check_in.terminal and (old self).goes_by_hours(model, id) {
        @has_only_changed_silence(old self, model, id)
          and @silence_of(model, id) == (old self).silence_of(model, id)
          and @trial_of(model, id) is some(trial)
          and trial.keeps_to_hours(check_in.shop, @plan, @now)
      } else {
        @trial_of(model, id) == (old self).trial_of(model, id)
      }
    }
  }

  for _, edit rollout in @rollouts {
    invariant every model: Text {
      every id: Text {
        if id == check_in.terminal
            and not _rest.has(model)
            and (old self).goes_by_hours(model, id) {
          (old self).trial_of(model, id) is some(was)
            and @trial_of(model, id) is some(trial)
            and trial.has_followed_hours(was, check_in.shop, @plan, @now, @now)
        } else {
          @trial_of(model, id) == (old self).trial_of(model, id)
        }
      }
    }

    rollout.follow_hours(check_in.terminal, check_in.shop, @plan, @now)
  }
}

// For a terminal that a rejected line names. The line may have been bad news, so what the terminal
// said before no longer counts. But it isn't a check-in, and doesn't end a silence.
pub fn Gate.distrust(edit self, id: Str) {
  // Rule 8, rejected lines
  claim @is_distrusted(id)
  claim if (old self).keeps_to_hours() { @keeps_to_hours() }

  // Nothing else changes, so nobody fails, passes or loses a permission.
  claim every other: Text {
    @fleet.terminals.get(other) == (old @fleet).terminals.get(other)
      .map(was => if other == id { Terminal { ..was, reading: none } } else { was })
  }

  claim every model: Text {
    every other: Text {
      @trial_of(model, other) == (old self).trial_of(model, other)
        or (other == id and @has_only_lost_run(old self, model, id))
    }
  }

  @fleet.mark_offline(id)
  @interrupt_trials(id, spared: none)
}

// Starts the terminal's observation again, in every rollout but that of the spared model.
fn Gate.interrupt_trials(edit self, id: Str, spared: Str?) {
  claim every model, was in old @rollouts {
    @rollouts.get(model) is some(kept) and kept.credit == was.credit and kept.passed == was.passed
  }

  claim every model: Text {
    every other: Text {
      if other == id and spared != model and (old self).trial_of(model, id) is not none {
        @has_only_lost_run(old self, model, id)
      } else {
        @trial_of(model, other) == (old self).trial_of(model, other)
      }
    }
  }

  for model, edit rollout in @rollouts {
    invariant every name: Text {
      every other: Text {
        is_done = not _rest.has(name) and spared != name
        if other == id and is_done and (old self).trial_of(name, id) is not none {
          @has_only_lost_run(old self, name, id)
        } else {
          @trial_of(name, other) == (old self).trial_of(name, other)
        }
      }
    }

    if spared != model { rollout.interrupt(id) }
  }
}
