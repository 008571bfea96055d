// Decides what each terminal may do. It uses no ports, and is told the time.
//
// `Gate.answer` takes a check-in through the parts `hearing`, `decision` and `permissions`. `clock`
// moves the time on, and `status` is what reports ask. `saving` and `restart` carry the gate from
// one run to the next, and `promises` has the terms that the claims use.
part gate/hearing, gate/decision, gate/permissions
part gate/clock, gate/status, gate/saving, gate/restart, gate/promises

import ./fleet { CheckIn, Fleet, Install, Terminal }
import ./forgotten_installs { ForgottenInstalls }
import ./hours
import ./plan { Plan, Shop, Timing, Update }
import ./reason { Reason }
import ./records { Records, RolloutRecord, TerminalRecord, TrialRecord, is_withdrawn_from }
import ./rollout { Rollout, halts, has_time_left, is_expired }
import ./slots { Slot, Slots }
import ./timekeeping { Now, Stopwatch }
import ./trial { Failure, Run, Sales, Sighting, Trial, counts_after }

// The terminal has to be done by `until`, or else not start.
pub data Permission { version: Text, until: Moment }
pub type Answer = download(Permission) | install(Permission) | wait(Reason)

// The results of a model that the plan leaves out. They're only kept to be saved again.
data LeftOut { record: RolloutRecord, trials: Map<Text, TrialRecord> }

pub type Gate {
  pub readonly plan: Plan,
  pub readonly now: Now,
  pub readonly fleet: Fleet,
  pub readonly slots: Slots,
  pub readonly rollouts: Map<Text, Rollout>,  // by model
  left_out: Map<Text, LeftOut>,               // by model
  forgotten_installs: ForgottenInstalls,

  // No shop opens or shuts from now until this, so there's seldom a need to visit every trial.
  next_hours_change: Moment,
}
  // The slots and the rollouts go by the plan's own numbers.
  claim @slots.limit == @plan.download_slots and @slots.download_time == @plan.timing.download_time
  claim every model, rollout in @rollouts {
    rollout.timing == @plan.timing and @plan.updates.get(model) == rollout.update
  }
  claim every method { identical(@plan, old @plan) }

  // Saving every terminal saves every slot and every trial.
  claim every id, _ in @slots.holders { @fleet.terminals.has(id) }
  claim every _, rollout in @rollouts {
    every id, _ in rollout.trials { @fleet.terminals.has(id) }
  }
  claim every _, results in @left_out {
    every id, _ in results.trials { @fleet.terminals.has(id) }
  }

  claim every _, shop in @plan.shops {
    hours.is_steady(shop.open, shop.zone, @now.wall, @next_hours_change)
  }

  // A retired terminal stays forgotten for the whole run, and nothing is expected of it.
  claim every id, terminal in @fleet.terminals {
    if @plan.retired.has(id) { terminal.is_forgotten }
  }
  claim every _, rollout in @rollouts {
    every id, trial in rollout.trials {
      if @plan.retired.has(id) { trial.stage is :withdrawn(_) }
    }
  }

  // A model's results are either in use or left alone.
  claim every model, _ in @left_out { not @plan.updates.has(model) }
  claim every method { identical(@left_out, old @left_out) }

  // Only a line from a terminal changes what's known of it. Time alone doesn't bring one back.
  claim every method except [answer, distrust, hear, allow_install] {
    identical(@fleet, old @fleet)
  }

  // The rules are claimed of `answer`, `advance` and `distrust`, so nothing else may change what
  // they're about.
  claim every method except [advance, set_time] { @now == old @now }
  claim every method except [answer, advance, hear, allow_download] {
    identical(@slots, old @slots)
  }
  claim every method except [
    answer,
    advance,
    distrust,
    hear,
    interrupt_trials,
    follow_hours,
    set_time,
    allow_install,
  ] { identical(@rollouts, old @rollouts) }

  // A rollout is never dropped, and its credit only rises, to the number that stand as passed.
  claim every method {
    every model, was in old @rollouts {
      @rollouts.get(model) is some(rollout)
        and (rollout.credit == was.credit
          or (was.credit < rollout.credit and rollout.credit == rollout.passed))
    }
  }

  // No slot is given beyond the limit, though more may be held from before a restart.
  claim every method {
    every id, _ in @slots.holders {
      (old @slots).holders.has(id) or @slots.holders.size <= @plan.download_slots
    }
  }

// The claims name their rules in NOTES.md. Four are elsewhere: rule 7 in gate/restart.stet, rule 8
// on `Gate.distrust`, rule 13 on `Journal.save` and rule 15 on `Rollout`.
pub fn Gate.answer(edit self, check_in: CheckIn) -> Answer {
  // A permission is for the version that the plan names.
  claim if result is :download(permission) | :install(permission) {
    @plan.updates.get(check_in.model) is some(update) and update.version == permission.version
  }

  // A terminal needs the charge to finish, and only installs what it has downloaded.
  claim if result is not :wait(_) { check_in.battery >= @plan.min_battery }
  claim if result is :install(permission) { check_in.downloaded == permission.version }

  // Only a terminal that works is up to date, and one that an update may have broken is never kept
  // from the fix for being unhealthy.
  claim if result is :wait(:up_to_date) { is_good(check_in, @plan) }
  claim if result is :wait(:unhealthy) {
    not check_in.healthy and not @may_need_fix(check_in.terminal)
  }

  // Rule 1, unsent sales
  claim if result is :install(_) { check_in.unsent_sales == 0 }

  // Rule 2, cover, and rule 12, retired neighbors. A shop that's open, or opens during the install,
  // is left with another terminal, unless this one has long been no use to it.
  claim if result is :install(_) and @plan.shops.get(check_in.shop) is some(shop) {
    if shop.is_open_at(@now.wall) or shop.opens_during(@now.wall, @plan.timing.install_time) {
      @has_cover(check_in.terminal, check_in.shop)
        or (not check_in.healthy and @has_long_been_unhealthy(check_in.terminal))
    }
  }

  // Open or closed, a shop keeps its last terminal while another is away. So it's never left
  // without one by a later answer either.
  claim if result is :install(_) and @has_neighbor_at_risk(check_in.terminal, check_in.shop) {
    @has_cover(check_in.terminal, check_in.shop)
      or (not check_in.healthy and @has_long_been_unhealthy(check_in.terminal))
  }

  // Nobody is kept waiting for cover that's there, or that it doesn't need.
  claim if result is :wait(:last_working_terminal | :neighbor_not_back) {
    not @has_cover(check_in.terminal, check_in.shop)
      and not @has_long_been_unhealthy(check_in.terminal)
  }

  claim if result is :wait(:neighbor_not_back) {
    @has_neighbor_at_risk(check_in.terminal, check_in.shop)
  }

  claim if result is :install(permission) { @has_sent_away(check_in.terminal, permission) }
  claim @keeps_away(old self, check_in)
  claim if (old self).is_still_away(check_in) { result is :wait(_) }

  // Rule 3, growth, and rule 10, sales to pass
  claim @leaves_other_trials(old self, check_in.model, check_in.terminal)
  claim @begins_trial_afresh(old self, check_in, result)
  claim result is :wait(:retired) or @observes_in_full(old self, check_in)
  claim @keeps_only_good_runs(check_in)

  // Rule 4, waves and halts
  claim if result is not :wait(_) {
    @rollouts.get(check_in.model) is some(rollout) and not rollout.is_halted()
  }

  claim if result is not :wait(_) {
    @is_within_a_wave(old self, check_in.model, check_in.terminal)
  }

  claim @counts_tries(old self, check_in, result)
  claim @counts_failure(old self, check_in)

  // Rule 5, slots
  claim if result is :download(permission) { @has_slot_for(check_in.terminal, permission) }
  claim if result is :download(_) and not (old self).goes_on_downloading(check_in) {
    @has_new_slot(check_in.terminal)
  }

  claim result is :wait(:retired) or @frees_only_finished(old self, check_in, result)

  // Rule 6, quiet hours
  claim if result is :install(_) {
    @plan.shops.get(check_in.shop) is some(shop)
      and shop.is_quiet_at(@now.wall)
      and not shop.leaves_quiet_hours_during(@now.wall, @plan.timing.install_time)
  }

  // Rule 9, opening hours
  claim if (old self).keeps_to_hours() { @keeps_to_hours() }

  // Rule 11, retired terminals. Nothing is learned from one, and any other is heard in full.
  claim (result is :wait(:retired)) == @plan.retired.has(check_in.terminal)
  claim if result is :wait(:retired) { identical(self, old self) }
  claim if result is not :wait(:retired) {
    @has_heard(old self, check_in) and @times_ill_health(old self, check_in)
  }

  // Rule 14, coming back. Once it's back healthy, `counts_failure` covers it again.
  claim result is :wait(:retired) or @takes_back_fairly(old self, check_in)
  claim result is :wait(:retired) or @observes_good_check_in(old self, check_in)

  if @plan.retired.has(check_in.terminal) { return :wait(:retired) }
  @hear(check_in)
  match @decide(check_in.terminal) {
    :download => :download(@allow_download(check_in.terminal, check_in.model))
    :install => :install(@allow_install(check_in.terminal, check_in.model))
    :wait(reason) => :wait(reason)
  }
}
