// Whether a terminal may go ahead, and the order of the reasons why not. Nothing here changes the
// gate.
part of gate

type Decision = download | install | wait(Reason)

// What a terminal that's online may do now, going by its latest check-in. It's given the first
// reason that applies.
fn Gate.decide(self, id: Str) -> Decision {
  proved require @is_online(id)

  claim if result is not :wait(_) {
    @fleet.terminals.get(id) is some(terminal)
      and @rollouts.get(terminal.model) is some(rollout)
      and not rollout.is_halted()
      and rollout.has_room_for(id)
      and terminal.install is none
      and terminal.version != rollout.update.version
      and terminal.reading is some(reading)
      and reading.battery >= @plan.min_battery
      and (result is :download or reading.downloaded == rollout.update.version)
      and rollout.trials.get(id)?.stage is not some(:observing | :failed(_))
      and (if rollout.trials.get(id) is some(trial) and trial.stage is :withdrawn(_) {
        trial.tries < 2
      })
      and @is_within_a_wave(self, terminal.model, id)
  }

  claim if result is :install {
    @fleet.terminals.get(id) is some(terminal)
      and terminal.reading is some(reading)
      and @plan.shops.get(terminal.shop) is some(shop)
      and reading.unsent_sales == 0
      and shop.is_quiet_at(@now.wall)
      and not shop.leaves_quiet_hours_during(@now.wall, @plan.timing.install_time)
      and (@has_cover(id, terminal.shop)
        or @has_long_been_unhealthy(id)
        or not (shop.is_open_at(@now.wall)
          or shop.opens_during(@now.wall, @plan.timing.install_time)
          or @has_neighbor_at_risk(id, terminal.shop)))
  }

  claim if result is :wait(:last_working_terminal | :neighbor_not_back) {
    @fleet.terminals.get(id) is some(terminal)
      and not @has_cover(id, terminal.shop)
      and not @has_long_been_unhealthy(id)
  }

  claim if result is :wait(:neighbor_not_back) {
    @fleet.terminals.get(id) is some(terminal) and @has_neighbor_at_risk(id, terminal.shop)
  }

  claim if result is :wait(:up_to_date) {
    @fleet.terminals.get(id) is some(terminal)
      and terminal.reading?.is_healthy != false
      and @plan.updates.get(terminal.model)?.version == terminal.version
  }

  claim if result is :wait(:unhealthy) {
    @fleet.terminals.get(id) is some(terminal)
      and terminal.reading?.is_healthy == false
      and not @may_need_fix(id)
  }

  claim result is not :wait(:retired)

  terminal = @fleet.terminals[id]
  reading = terminal.reading else panic("a terminal that's online has a reading")
  rollout = @rollouts.get(terminal.model) else return :wait(:no_update)
  if why_update_is_not_due(id, terminal, rollout) is some(reason) { return :wait(reason) }
  if rollout.is_halted() { return :wait(:halted) }

  shop = @plan.shops.get(terminal.shop) else return :wait(:unknown_shop)

  // A terminal that an earlier update broke still needs to get the fix.
  if not reading.is_healthy and not terminal.runs_given_version() { return :wait(:unhealthy) }

  // A place in the wave is only taken at the install. If a download took it, terminals that can
  // never install could fill the wave.
  if not rollout.has_room_for(id) { return :wait(:wave_full) }
  if rollout.wave().min_sales > 0 and not terminal.has_sold and rollout.is_newcomer(id) {
    return :wait(:not_selling)
  }

  if reading.battery < @plan.min_battery { return :wait(:low_battery) }
  if reading.downloaded != rollout.update.version { return @decide_download(id) }

  if reading.unsent_sales > 0 { return :wait(:unsent_sales) }
  if not shop.stays_quiet(@now.wall, @plan.timing.install_time) {
    return :wait(:outside_quiet_hours)
  }

  if @why_shop_needs(id, shop) is some(reason) { return :wait(reason) }

  :install
}

// The reasons that come from how far the terminal itself has got. It's none for one that has yet to
// be updated, or can try again.
fn why_update_is_not_due(id: Str, terminal: Terminal, rollout: Rollout) -> Reason? {
  stage = rollout.trials.get(id)?.stage
  if stage is some(:failed(_)) {
    :failed
  } else if terminal.install is not none {
    :installing
  } else if stage is some(:observing) {
    lacks_only_sales =
      rollout.wave().min_sales > 0 and rollout.trials[id].has_had_time_to_pass(rollout.timing)
    if lacks_only_sales { :awaiting_sales } else { :observing }
  } else if terminal.version == rollout.update.version {
    if terminal.reading is some(reading) and not reading.is_healthy {
      :unhealthy
    } else {
      :up_to_date
    }
  } else if stage is some(:withdrawn(_)) and not rollout.trials[id].has_try_left() {
    :failed
  } else {
    none
  }
}

fn Gate.decide_download(self, id: Str) -> Decision {
  if @slots.is_resting(id) { return :wait(:download_timed_out) }
  if @slots.has_room_for(id) { :download } else { :wait(:no_download_slot) }
}

// Why the shop can't spare this terminal, or none if it can.
fn Gate.why_shop_needs(self, id: Str, shop: Shop) -> Reason? {
  if @fleet.terminals[id].is_broken(@plan) { return none }
  if @fleet.has_neighbor(id, (other, neighbor) => @can_cover(other, neighbor)) { return none }
  if not shop.stays_closed(@now.wall, @plan.timing.install_time) { return :last_working_terminal }

  // Otherwise a bad update could take all of a closed shop's terminals in one night.
  if @fleet.has_neighbor(id, (other, neighbor) => @is_at_risk(other, neighbor)) {
    return :neighbor_not_back
  }

  none
}

// An update that hasn't passed may still break, so it's no cover, whatever model is named.
fn Gate.can_cover(self, id: Str, terminal: Terminal) -> Bool {
  terminal.is_working(@plan, @now.uptime)
    and not @rollouts.any(
      (_, rollout) => rollout.update.version == terminal.version
        and rollout.has_trial_without_pass(id)
    )
}

// Whether an update may have taken the terminal out of service. It's installing, or was given one
// of the plan's updates and hasn't passed, unless that trial is withdrawn.
fn Gate.is_at_risk(self, id: Str, terminal: Terminal) -> Bool {
  if terminal.is_installing(@now.uptime) { return true }
  @rollouts.any((_, rollout) => rollout.has_trial_without_pass(id) and not rollout.is_newcomer(id))
}
