// Gives the permission that was decided on, and takes the slot or the place in the wave for it.
part of gate

fn Gate.allow_download(edit self, id: Str, model: Str) -> Permission {
  proved require @fleet.terminals.has(id) and @slots.has_room_for(id)
  claim @plan.updates.get(model) is some(update) and update.version == result.version
  claim @has_slot_for(id, result)
  claim (old @slots).holders.has(id) or @has_new_slot(id)
  claim every holder, slot in (old @slots).holders {
    @slots.holders.get(holder) is some(kept)
      and kept.deadline == slot.deadline
      and kept.length == slot.length
      and (kept == slot or holder == id)
  }

  version = @rollouts[model].update.version
  time_left = @slots.hold(id, version, @now.uptime) - @now.uptime
  Permission { version, until: @now.wall + time_left }
}

fn Gate.allow_install(edit self, id: Str, model: Str) -> Permission {
  proved require @rollouts.get(model) is some(open)
    and not open.is_halted()
    and open.has_room_for(id)
  proved require not @plan.retired.has(id)
  claim @rollouts.get(model) is some(rollout) and not rollout.is_halted()
  claim @is_within_a_wave(old self, model, id)
  claim @plan.updates.get(model) is some(update) and update.version == result.version
  claim every name, was in old @rollouts {
    @rollouts.get(name) is some(kept) and kept.credit == was.credit and kept.passed == was.passed
  }

  // It sends this terminal away, and leaves its neighbors as they were.
  claim @has_sent_away(id, result)
  claim @fleet.terminals.get(id) is some(terminal)
    and (old @fleet).terminals.get(id) is some(was)
    and terminal.model == was.model
    and terminal.shop == was.shop
    and terminal.version == was.version
    and terminal.reading == was.reading
    and terminal.is_forgotten == was.is_forgotten
  claim every other: Text {
    other == id or @fleet.terminals.get(other) == (old @fleet).terminals.get(other)
  }

  claim every shop: Text {
    if (old self).has_cover(id, shop) { @has_cover(id, shop) }
  }

  claim every shop: Text {
    if @has_neighbor_at_risk(id, shop) { (old self).has_neighbor_at_risk(id, shop) }
  }

  claim @has_long_been_unhealthy(id) == (old self).has_long_been_unhealthy(id)

  // It begins this terminal's trial, or else uses up a try.
  claim @leaves_other_trials(old self, model, id)
  claim if (old self).keeps_to_hours() { @keeps_to_hours() }
  claim @trial_of(model, id) is some(trial)
    and if (old self).trial_of(model, id) is some(was) {
      trial.tries == was.tries + 1
        and trial.run == was.run
        and if was.stage is :withdrawn(has_passed: false) {
          trial.stage is :installing and trial.silence == :running(@now.uptime)
        } else {
          trial.stage == was.stage and trial.silence == was.silence
        }
    } else {
      trial.tries == 1 and trial.stage is :installing and trial.silence == :running(@now.uptime)
    }

  edit rollout = @rollouts[model]
  rollout.start_trial(id, @now.uptime)
  length = @plan.timing.install_time
  @fleet.start_install(id, rollout.update.version, Install { since: @now.uptime, length })
  Permission { version: rollout.update.version, until: @now.wall + length }
}
