// What time alone does: permissions end, shops open and shut, and silent terminals fail.
part of gate

// Moves to a later time, and returns the terminals that have lost a permission or failed by then.
pub fn Gate.advance(edit self, now: Now) -> List<Text> {
  claim @now == now
  claim every id, _ in @slots.holders { (old @slots).holders.has(id) }

  // A slot is held until its time is up, and no longer.
  claim every id, slot in (old @slots).holders {
    if now.uptime < slot.deadline {
      @slots.holders.get(id) == slot
    } else {
      not @slots.holders.has(id)
    }
  }

  // Time alone only changes a trial by failing it, once its terminal has been silent for too long.
  claim every model, rollout in @rollouts {
    (old @rollouts).get(model) is some(was) and rollout.credit == was.credit
  }

  claim every model: Text {
    every id: Text { @fails_only_for_silence(old self, model, id) }
  }

  // Rule 9, opening hours
  claim every model: Text {
    every id: Text {
      if (old self).goes_by_hours(model, id) {
        @counts_open_time(old self, model, id) and @is_spared_while_shut(old self, model, id)
      }
    }
  }

  claim if (old self).keeps_to_hours() and old @now.uptime <= now.uptime { @keeps_to_hours() }

  // A terminal is never failed for taking the time that it was given.
  claim every model, was in old @rollouts {
    every id, trial in was.trials {
      if @fleet.terminals.get(id) is some(terminal) and may_be_installing(terminal, now) {
        @trial_of(model, id)?.stage == trial.stage
      }
    }
  }

  @set_time(now)
  var changed = @slots.expire(now.uptime)
  spec timed = self
  for _, edit rollout in @rollouts {
    // The claims are about trials, so this says what has become of each. Without it, the proof
    // takes a long search.
    invariant every model: Text {
      every id: Text {
        if not _rest.has(model) and timed.trial_of(model, id) is some(was) {
          is_excused = has_time_left(@fleet, id, now.uptime)
          @trial_of(model, id) is some(trial)
            and is_expired(trial, was, @plan.timing, is_excused, now.uptime)
        } else {
          @trial_of(model, id) == timed.trial_of(model, id)
        }
      }
    }

    changed.append(rollout.expire(@fleet, now.uptime))
  }

  changed.append(@forgotten_installs.expire(now.uptime))
  changed
}

// Pauses or resumes the silence of the terminals whose shops have shut or opened by this later
// time.
fn Gate.set_time(edit self, now: Now) {
  claim @now == now
  claim every model, rollout in @rollouts {
    (old @rollouts).get(model) is some(was) and rollout.credit == was.credit
  }

  claim every model: Text {
    every id: Text {
      if (old self).goes_by_hours(model, id) {
        @has_only_changed_silence(old self, model, id) and @counts_open_time(old self, model, id)
      } else {
        @trial_of(model, id) == (old self).trial_of(model, id)
      }
    }
  }

  claim if (old self).keeps_to_hours() and old @now.uptime <= now.uptime { @keeps_to_hours() }

  expected_wall = @now.wall + (now.uptime - @now.uptime)  // unless the clock has been set
  if now.wall < @now.wall or max(now.wall, expected_wall) >= @next_hours_change {
    for _, edit rollout in @rollouts {
      invariant every model: Text {
        every id: Text {
          if not _rest.has(model) and (old self).goes_by_hours(model, id) {
            (old self).trial_of(model, id) is some(was)
              and @trial_of(model, id) is some(trial)
              and @fleet.terminals.get(id) is some(terminal)
              and trial.has_followed_hours(was, terminal.shop, @plan, @now, now)
          } else {
            @trial_of(model, id) == (old self).trial_of(model, id)
          }
        }
      }

      rollout.follow_all_hours(@fleet, @plan, @now, now)
    }

    @next_hours_change = @plan.next_hours_change(now.wall)
  } else {
    // No trial needs a visit, since each shop was open for all of this time or for none of it.
    prove every _, shop in @plan.shops {
      shop.is_open_at(now.wall) == shop.is_open_at(@now.wall)
        and hours.is_steady(shop.open, shop.zone, @now.wall, expected_wall)
    }

    prove every _, shop in @plan.shops {
      if @now.uptime <= now.uptime {
        shop.open_time(@now.wall, expected_wall)
          == if shop.is_open_at(@now.wall) { now.uptime - @now.uptime } else { 0s }
      }
    }
  }

  @now = now
}
