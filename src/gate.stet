// Decides what each terminal may do. It uses no ports, and is told the time.
part promises, restart

import ./fleet { CheckIn, Fleet, Install, Terminal }
import ./hours
import ./plan { Plan, Shop, Timing, Update }
import ./reason { Reason }
import ./records { Records, RolloutRecord, TerminalRecord, TrialRecord, is_withdrawn_from }
import ./rollout { Rollout, halts }
import ./slots { Slot, Slots }
import ./timekeeping { Now, Stopwatch }
import ./trial { Run, Sales, Sighting, Trial, counts_after }

pub type Decision = download | install | wait(Reason)

// The terminal has to be done by `until`, or else not start.
pub data Permission { version: Text, until: Moment }
pub type Answer = download(Permission) | install(Permission) | wait(Reason)

// The results of a model that the plan leaves out. They're only kept to be saved again.
data LeftOut { record: RolloutRecord, trials: Map<Text, TrialRecord> }

pub type Gate {
  pub readonly plan: Plan,
  pub readonly now: Now,
  pub readonly fleet: Fleet,
  pub readonly slots: Slots,
  pub readonly rollouts: Map<Text, Rollout>,  // by model
  left_out: Map<Text, LeftOut>,               // by model

  // No shop opens or shuts from now until this, so there's seldom a need to visit every trial.
  next_hours_change: Moment,

  // When each forgotten terminal's permission to install ends, with the soonest last. It may never
  // check in to say that it's done, so that has to be saved when the time comes.
  forgotten_installs: List<(Duration, Text)>,
}
  // The slots and the rollouts go by the plan's own numbers.
  claim @slots.limit == @plan.download_slots and @slots.download_time == @plan.timing.download_time
  claim every model, rollout in @rollouts {
    rollout.timing == @plan.timing and @plan.updates.get(model) == rollout.update
  }
  claim every method { identical(@plan, old @plan) }

  // Saving every terminal saves every slot and every trial.
  claim every id, _ in @slots.holders { @fleet.terminals.has(id) }
  claim every _, rollout in @rollouts {
    every id, _ in rollout.trials { @fleet.terminals.has(id) }
  }
  claim every _, results in @left_out {
    every id, _ in results.trials { @fleet.terminals.has(id) }
  }

  claim every _, shop in @plan.shops {
    hours.is_steady(shop.open, shop.zone, @now.wall, @next_hours_change)
  }

  // A retired terminal stays forgotten for the whole run, and nothing is expected of it.
  claim every id, terminal in @fleet.terminals {
    if @plan.retired.has(id) { terminal.is_forgotten }
  }
  claim every _, rollout in @rollouts {
    every id, trial in rollout.trials {
      if @plan.retired.has(id) { trial.stage is :withdrawn(_) }
    }
  }

  // A model's results are either in use or left alone.
  claim every model, _ in @left_out { not @plan.updates.has(model) }
  claim every method { identical(@left_out, old @left_out) }

  // Only a line from a terminal changes what's known of it. Time alone doesn't bring one back.
  claim every method except [answer, distrust, hear, allow_install] {
    identical(@fleet, old @fleet)
  }

  // The rules are claimed of `answer`, `advance` and `distrust`, so nothing else may change what
  // they're about.
  claim every method except [advance, set_time] { @now == old @now }
  claim every method except [answer, advance, hear, allow_download] {
    identical(@slots, old @slots)
  }
  claim every method except [
    answer,
    advance,
    distrust,
    hear,
    interrupt_trials,
    follow_hours,
    set_time,
    allow_install,
  ] { identical(@rollouts, old @rollouts) }

  // A rollout is never dropped, and its credit only rises, to the number that stand as passed.
  claim every method {
    every model, was in old @rollouts {
      @rollouts.get(model) is some(rollout)
        and (rollout.credit == was.credit
          or (was.credit < rollout.credit and rollout.credit == rollout.passed))
    }
  }

  // No slot is given beyond the limit, though more may be held from before a restart.
  claim every method {
    every id, _ in @slots.holders {
      (old @slots).holders.has(id) or @slots.holders.size <= @plan.download_slots
    }
  }

pub fn Gate.new(plan: Plan, wall: Moment, take saved: Records = Records {}) -> Gate {
  claim identical(result.plan, plan) and result.now == Now { uptime: 0s, wall }
  claim result.keeps_to_hours()

  saved.retire(plan.retired)
  Gate.resume(plan, wall, saved)
}

fn Gate.resume(plan: Plan, wall: Moment, saved: Records) -> Gate {
  proved require every id, record in saved.terminals {
    if plan.retired.has(id) {
      record.is_forgotten and every _, trial in record.trials { trial.stage is :withdrawn(_) }
    }
  }

  claim identical(result.plan, plan) and result.now == Now { uptime: 0s, wall }
  claim result.keeps_to_hours()
  claim every id: Text {
    result.fleet.terminals.get(id)
      == saved.terminals.get(id).map(record => resume_terminal(record, plan.timing))
  }

  claim every id: Text {
    if saved.terminals.get(id) is some(record) and record.has_slot {
      result.slots.holders.get(id) == resume_slot(record, plan.timing)
    } else {
      not result.slots.holders.has(id)
    }
  }

  claim every model, _ in plan.updates { result.rollouts.has(model) }
  claim every model, rollout in result.rollouts { is_resumed_from(rollout, model, saved) }
  claim every model, _ in saved.rollouts { plan.updates.has(model) or result.left_out.has(model) }
  claim every model, results in result.left_out { is_set_aside_from(results, model, saved) }

  var fleet = Fleet.new(), slot_holders = Map<Text, Slot>()
  for id, record in saved.terminals {
    // These make the proof quicker.
    invariant every other: Text {
      if not _rest.has(other) and saved.terminals.get(other) is some(was) {
        fleet.terminals.get(other) == resume_terminal(was, plan.timing)
      } else {
        not fleet.terminals.has(other)
      }
    }

    invariant every other: Text {
      if not _rest.has(other) and saved.terminals.get(other) is some(was) and was.has_slot {
        slot_holders.get(other) == resume_slot(was, plan.timing)
      } else {
        not slot_holders.has(other)
      }
    }

    fleet.put(id, resume_terminal(record, plan.timing))
    if record.has_slot { slot_holders[id] = resume_slot(record, plan.timing) }
  }

  var rollouts = Map<Text, Rollout>()
  for model, update in plan.updates {
    rollouts[model] = resume_rollout(model, update, plan.timing, saved)
  }

  var left_out = Map<Text, LeftOut>()
  for model, record in saved.rollouts {
    if not plan.updates.has(model) {
      left_out[model] = LeftOut { record, trials: saved_trials(model, saved) }
    }
  }

  forgotten_installs = installs_of_forgotten(fleet)
  Gate {
    plan,
    now: Now { uptime: 0s, wall },
    fleet,
    slots: Slots.new(plan.download_slots, plan.timing.download_time, slot_holders),
    rollouts,
    left_out,
    next_hours_change: wall,
    forgotten_installs,
  }
}

fn installs_of_forgotten(fleet: Fleet) -> List<(Duration, Text)> {
  var installs = List<(Duration, Text)>()
  for id, terminal in fleet.terminals {
    if terminal.is_forgotten and terminal.install is some(install) {
      installs.push((install.since + install.length, id))
    }
  }

  installs.sorted().reversed()
}

fn resume_terminal(record: TerminalRecord, timing: Timing) -> Terminal {
  length = record.install_time else timing.install_time
  Terminal {
    model: record.model,
    shop: record.shop,
    version: record.version,
    given_version: record.given_version,
    earlier_versions: record.earlier_versions,
    is_forgotten: record.is_forgotten,
    install: if record.is_installing { Install { since: 0s, length } } else { none },
  }
}

fn resume_slot(record: TerminalRecord, timing: Timing) -> Slot {
  length = record.download_time else timing.download_time
  Slot { version: record.download_version, length, deadline: length }
}

// What was learned about one version says nothing of another, so that starts from the first wave.
fn resume_rollout(model: Str, update: Update, timing: Timing, saved: Records) -> Rollout {
  claim result.update == update and result.timing == timing
  claim is_resumed_from(result, model, saved)

  earlier = saved.rollouts.get(model) else return Rollout.new(update, timing)
  if earlier.version != update.version { return Rollout.new(update, timing) }

  trial_records = saved_trials(model, saved)
  var trials = Map<Text, Trial>()
  for id, record in trial_records {
    invariant every other: Text {
      if not _rest.has(other) and saved_trial(saved, model, other) is some(was) {
        trials.get(other) == Trial.restore(was.stage, was.tries, was.earlier_failure)
      } else {
        not trials.has(other)
      }
    }

    trials[id] = Trial.restore(record.stage, record.tries, record.earlier_failure)
  }

  Rollout.restore(update, timing, earlier.credit, trials)
}

// One model's trials, by terminal.
fn saved_trials(model: Str, saved: Records) -> Map<Text, TrialRecord> {
  claim every id: Text { result.get(id) == saved_trial(saved, model, id) }

  var trials = Map<Text, TrialRecord>()
  for id, terminal in saved.terminals {
    if terminal.trials.get(model) is some(record) { trials[id] = record }
  }

  trials
}

// The records of these terminals, and of every rollout, including those that are left out.
pub fn Gate.records_of(self, ids: [Text]) -> Records {
  claim every model: Text { result.rollouts.get(model) == @kept_rollout(model) }
  claim every id in ids { result.terminals.has(id) }
  claim every id, record in result.terminals { @is_recorded_as(id, record) }

  var records = Records {}
  for model, rollout in @rollouts {
    records.rollouts[model] = RolloutRecord {
      version: rollout.update.version,
      credit: rollout.credit,
    }
  }

  for model, results in @left_out { records.rollouts[model] = results.record }
  for id in ids { records.terminals[id] = @terminal_record(id) }
  records
}

pub fn Gate.all_records(self) -> Records { @records_of(@fleet.terminals.keys()) }

fn Gate.terminal_record(self, id: Str) -> TerminalRecord {
  claim @is_recorded_as(id, result)

  var trials = Map<Text, TrialRecord>()
  for model, rollout in @rollouts {
    invariant every other: Text {
      if not _rest.has(other) and @trial_of(other, id) is some(trial) {
        trials.get(other) == TrialRecord {
          stage: trial.stage,
          tries: trial.tries,
          earlier_failure: trial.earlier_failure,
        }
      } else {
        not trials.has(other)
      }
    }

    if rollout.trials.get(id) is some(trial) {
      trials[model] = TrialRecord {
        stage: trial.stage,
        tries: trial.tries,
        earlier_failure: trial.earlier_failure,
      }
    }
  }

  for model, results in @left_out {
    invariant every other: Text {
      trials.get(other) == if _rest.has(other) { none } else { @kept_trial(other, id) }
    }

    if results.trials.get(id) is some(record) { trials[model] = record }
  }

  terminal = @fleet.terminals[id]
  is_over = terminal.is_forgotten and not terminal.is_installing(@now.uptime)
  install = if is_over { none } else { terminal.install }
  slot = @slots.holders.get(id)
  TerminalRecord {
    model: terminal.model,
    shop: terminal.shop,
    version: terminal.version,
    given_version: terminal.given_version,
    earlier_versions: terminal.earlier_versions,
    is_forgotten: terminal.is_forgotten,
    is_installing: install is not none,
    install_time: install?.length,
    has_slot: slot is not none,
    download_version: slot?.version,
    download_time: slot?.length,
    trials,
  }
}

// Moves to a later time, and returns the terminals that have lost a permission or failed by then.
pub fn Gate.advance(edit self, now: Now) -> List<Text> {
  claim @now == now
  claim every id, _ in @slots.holders { (old @slots).holders.has(id) }

  // A slot is held until its time is up, and no longer.
  claim every id, slot in (old @slots).holders {
    if now.uptime < slot.deadline {
      @slots.holders.get(id) == slot
    } else {
      not @slots.holders.has(id)
    }
  }

  // Time alone only changes a trial by failing it, once its terminal has been silent for too long.
  claim every model, rollout in @rollouts {
    (old @rollouts).get(model) is some(was) and rollout.credit == was.credit
  }

  claim every model: Text {
    every id: Text { @fails_only_for_silence(old self, model, id) }
  }

  // Rule 9
  claim every model: Text {
    every id: Text {
      if (old self).goes_by_hours(model, id) {
        @counts_open_time(old self, model, id) and @is_spared_while_shut(old self, model, id)
      }
    }
  }

  claim if (old self).keeps_to_hours() and old @now.uptime <= now.uptime { @keeps_to_hours() }

  // A terminal is never failed for taking the time that it was given.
  claim every model, was in old @rollouts {
    every id, trial in was.trials {
      if @fleet.terminals.get(id) is some(terminal) and may_be_installing(terminal, now) {
        @trial_of(model, id)?.stage == trial.stage
      }
    }
  }

  @set_time(now)
  var changed = @slots.expire(now.uptime)
  for _, edit rollout in @rollouts { changed.append(rollout.expire(@fleet, now.uptime)) }
  changed.append(pop_ended(edit @forgotten_installs, now.uptime))
  changed
}

fn pop_ended(edit installs: List<(Duration, Text)>, now: Duration) -> List<Text> {
  var ids = List<Text>()
  while installs.last() is some((end, id)) and end <= now {
    ids.push(id)
    _ = installs.pop()
  }

  ids
}

// Pauses or resumes the silence of the terminals whose shops have shut or opened by this later
// time.
fn Gate.set_time(edit self, now: Now) {
  claim @now == now
  claim every model, rollout in @rollouts {
    (old @rollouts).get(model) is some(was) and rollout.credit == was.credit
  }

  claim every model: Text {
    every id: Text {
      if (old self).goes_by_hours(model, id) {
        @has_only_changed_silence(old self, model, id) and @counts_open_time(old self, model, id)
      } else {
        @trial_of(model, id) == (old self).trial_of(model, id)
      }
    }
  }

  claim if (old self).keeps_to_hours() and old @now.uptime <= now.uptime { @keeps_to_hours() }

  expected_wall = @now.wall + (now.uptime - @now.uptime)  // unless the clock has been set
  if now.wall < @now.wall or max(now.wall, expected_wall) >= @next_hours_change {
    for _, edit rollout in @rollouts {
      invariant every model: Text {
        every id: Text {
          if not _rest.has(model) and (old self).goes_by_hours(model, id) {
            (old self).trial_of(model, id) is some(was)
              and @trial_of(model, id) is some(trial)
              and @fleet.terminals.get(id) is some(terminal)
              and trial.has_followed_hours(was, terminal.shop, @plan, @now, now)
          } else {
            @trial_of(model, id) == (old self).trial_of(model, id)
          }
        }
      }

      rollout.follow_all_hours(@fleet, @plan, @now, now)
    }

    @next_hours_change = @plan.next_hours_change(now.wall)
  } else {
    prove every _, shop in @plan.shops {
      shop.is_open_at(now.wall) == shop.is_open_at(@now.wall)
        and hours.is_steady(shop.open, shop.zone, @now.wall, expected_wall)
    }

    prove every _, shop in @plan.shops {
      if @now.uptime <= now.uptime {
        shop.open_time(@now.wall, expected_wall)
          == if shop.is_open_at(@now.wall) { now.uptime - @now.uptime } else { 0s }
      }
    }
  }

  @now = now
}

// For a terminal that a rejected line names. The line may have been bad news, so what the terminal
// said before no longer counts. But it isn't a check-in, and doesn't end a silence.
pub fn Gate.distrust(edit self, id: Str) {
  claim @is_distrusted(id)
  claim if (old self).keeps_to_hours() { @keeps_to_hours() }

  // Nothing else changes, so nobody fails, passes or loses a permission.
  claim every other: Text {
    @fleet.terminals.get(other) == (old @fleet).terminals.get(other)
      .map(was => if other == id { Terminal { ..was, reading: none } } else { was })
  }

  claim every model: Text {
    every other: Text {
      @trial_of(model, other) == (old self).trial_of(model, other)
        or (other == id and @has_only_lost_run(old self, model, id))
    }
  }

  @fleet.forget_reading(id)
  @interrupt_trials(id, spared: none)
}

// promises.stet has the terms that these claims use.
pub fn Gate.answer(edit self, check_in: CheckIn) -> Answer {
  // A permission is for the version that the plan names.
  claim if result is :download(permission) | :install(permission) {
    @plan.updates.get(check_in.model) is some(update) and update.version == permission.version
  }

  // A terminal needs the charge to finish, and only installs what it has downloaded.
  claim if result is not :wait(_) { check_in.battery >= @plan.min_battery }
  claim if result is :install(permission) { check_in.downloaded == permission.version }

  // Only a terminal that works is up to date, and one that an update may have broken is never kept
  // from the fix for being unhealthy.
  claim if result is :wait(:up_to_date) { is_good(check_in, @plan) }
  claim if result is :wait(:unhealthy) {
    not check_in.healthy and not @may_need_fix(check_in.terminal)
  }

  // Rule 11. Nothing is learned from a retired terminal, and any other is heard in full.
  claim (result is :wait(:retired)) == @plan.retired.has(check_in.terminal)
  claim if result is :wait(:retired) { identical(self, old self) }
  claim if result is not :wait(:retired) {
    @has_heard(old self, check_in) and @times_ill_health(old self, check_in)
  }

  // Rule 1
  claim if result is :install(_) { check_in.unsent_sales == 0 }

  // Rules 2 and 12. A shop that's open, or opens during the install, is left with another terminal,
  // unless this one has long been no use to it.
  claim if result is :install(_) and @plan.shops.get(check_in.shop) is some(shop) {
    if shop.is_open_at(@now.wall) or shop.opens_during(@now.wall, @plan.timing.install_time) {
      @has_cover(check_in.terminal, check_in.shop)
        or (not check_in.healthy and @has_long_been_unhealthy(check_in.terminal))
    }
  }

  // Open or closed, a shop keeps its last terminal while another is away. So it's never left
  // without one by a later answer either.
  claim if result is :install(_) and @has_neighbor_at_risk(check_in.terminal, check_in.shop) {
    @has_cover(check_in.terminal, check_in.shop)
      or (not check_in.healthy and @has_long_been_unhealthy(check_in.terminal))
  }

  // Nobody is kept waiting for cover that's there, or that it doesn't need.
  claim if result is :wait(:last_working_terminal | :neighbor_not_back) {
    not @has_cover(check_in.terminal, check_in.shop)
      and not @has_long_been_unhealthy(check_in.terminal)
  }

  claim if result is :wait(:neighbor_not_back) {
    @has_neighbor_at_risk(check_in.terminal, check_in.shop)
  }

  claim if result is :install(permission) { @has_sent_away(check_in.terminal, permission) }
  claim @keeps_away(old self, check_in, result)

  // Rules 3 and 10
  claim @leaves_other_trials(old self, check_in.model, check_in.terminal)
  claim @begins_trial_afresh(old self, check_in, result)
  claim result is :wait(:retired) or @observes_in_full(old self, check_in)
  claim @keeps_only_good_runs(check_in)
  claim result is :wait(:retired) or @takes_back_fairly(old self, check_in)

  // Rule 4
  claim if result is not :wait(_) {
    @rollouts.get(check_in.model) is some(rollout) and not rollout.is_halted()
  }

  claim if result is not :wait(_) {
    @is_within_a_wave(old self, check_in.model, check_in.terminal)
  }

  claim @counts_tries(old self, check_in, result)
  claim @counts_failure(old self, check_in)
  claim result is :wait(:retired) or @observes_good_check_in(old self, check_in)

  // Rule 5
  claim if result is :download(permission) { @has_slot_for(check_in.terminal, permission) }
  claim if result is :download(_) and not (old self).goes_on_downloading(check_in) {
    @has_new_slot(check_in.terminal)
  }

  claim result is :wait(:retired) or @frees_only_finished(old self, check_in, result)

  // Rule 6
  claim if result is :install(_) {
    @plan.shops.get(check_in.shop) is some(shop)
      and shop.is_quiet_at(@now.wall)
      and not shop.leaves_quiet_hours_during(@now.wall, @plan.timing.install_time)
  }

  // Rule 9
  claim if (old self).keeps_to_hours() { @keeps_to_hours() }

  if @plan.retired.has(check_in.terminal) { return :wait(:retired) }
  @hear(check_in)

  // The exception to rule 2 never applies to a terminal that has just said that it's healthy.
  prove if @has_long_been_unhealthy(check_in.terminal) { not check_in.healthy }
  match @decide(check_in.terminal) {
    :download => :download(@allow_download(check_in.terminal, check_in.model))
    :install => :install(@allow_install(check_in.terminal, check_in.model))
    :wait(reason) => :wait(reason)
  }
}

fn Gate.hear(edit self, check_in: CheckIn) {
  proved require not @plan.retired.has(check_in.terminal)

  // A terminal only counts as healthy by its own word, on the version that's being rolled out.
  claim before Rollout.observe(observed, terminal, seen, _, _) {
    terminal == check_in.terminal
      and (seen is not :healthy
        or (check_in.healthy and check_in.version == observed.update.version))
  }

  // No check-in goes unseen, so a bad one always breaks a run of healthy ones.
  claim if old @rollouts.has(check_in.model) { Rollout.observe called }

  // Hearing a check-in settles the terminal's trial, whatever the answer will be.
  claim @has_heard(old self, check_in)
  claim @times_ill_health(old self, check_in)
  claim @keeps_away(old self, check_in, :wait(:installing))
  claim @leaves_other_trials(old self, check_in.model, check_in.terminal)
  claim @observes_in_full(old self, check_in)
  claim @keeps_only_good_runs(check_in)
  claim @takes_back_fairly(old self, check_in)
  claim @counts_failure(old self, check_in)
  claim @observes_good_check_in(old self, check_in)
  claim if (old self).keeps_to_hours() { @keeps_to_hours() }
  claim @trial_of(check_in.model, check_in.terminal)?.tries
    == (old self).trial_of(check_in.model, check_in.terminal)?.tries

  claim @has_failed_or_may_retry(check_in)
  claim every id, _ in @slots.holders { (old @slots).holders.has(id) }
  claim every id, slot in (old @slots).holders {
    if ends_download(check_in, id, slot) {
      not @slots.holders.has(id)
    } else {
      @slots.holders.get(id) == slot
    }
  }

  id = check_in.terminal
  keeps_run = not @lacks_steady_hours(check_in)
  @fleet.hear(check_in, @plan, @now.uptime)
  prove @fleet.terminals.get(id) is some(heard)
    and heard.version == check_in.version
    and (heard.install is not none)
      == ((old @fleet).terminals.get(id) is some(was)
        and may_be_installing(was, @now)
        and not (check_in.healthy and was.given_version == check_in.version))
  @slots.release_if_done(check_in)
  prove every holder, _ in @slots.holders { (old @slots).holders.has(holder) }
  prove every holder, slot in (old @slots).holders {
    @slots.holders.get(holder) == if ends_download(check_in, holder, slot) { none } else { slot }
  }

  // A terminal that names one model shows nothing good about another's update. That isn't a
  // failure, since its id may have gone to new hardware.
  @interrupt_trials(id, spared: if keeps_run { check_in.model } else { none })

  if edit @rollouts.get(check_in.model) is some(rollout) {
    prove (old @rollouts).get(check_in.model) is some(was)
      and was.wave_index() == rollout.wave_index()
      and was.wave() == rollout.wave()
    prove keeps_run
      == (not rollout.update.open_hours_only or (old self).stays_in_known_shop(check_in))
    sighting = sighting_of(@fleet.terminals[id], check_in, rollout.update)
    prove (sighting is :still_installing) == (@fleet.terminals[id].install is not none)
    prove (sighting is :healthy)
      == (@fleet.terminals[id].install is none and is_good(check_in, @plan))
    prove if sighting is :old_version { check_in.healthy }
    sales = Sales { total: check_in.total_sales, unsent: check_in.unsent_sales }
    rollout.observe(id, sighting, sales, @now.uptime)
  }

  prove @leaves_other_trials(old self, check_in.model, id)
  prove @observes_in_full(old self, check_in)
  prove @keeps_only_good_runs(check_in)
  prove @takes_back_fairly(old self, check_in)
  prove @counts_failure(old self, check_in)
  prove @observes_good_check_in(old self, check_in)
  prove @has_failed_or_may_retry(check_in)
  @follow_hours(check_in)
}

fn sighting_of(terminal: Terminal, check_in: CheckIn, update: Update) -> Sighting {
  if terminal.install is not none {
    :still_installing
  } else if not check_in.healthy {
    :unhealthy
  } else if check_in.version == update.version {
    :healthy
  } else {
    :old_version
  }
}

// Whether its model goes by opening hours, and it names a new shop or one that isn't in the plan.
fn Gate.lacks_steady_hours(self, check_in: CheckIn) -> Bool {
  @plan.updates.get(check_in.model) is some(update)
    and update.open_hours_only
    and (@fleet.terminals.get(check_in.terminal)?.shop != check_in.shop
      or not @plan.shops.has(check_in.shop))
}

// From now on, each of the terminal's trials goes by the shop that it has just named.
fn Gate.follow_hours(edit self, check_in: CheckIn) {
  claim every model, was in old @rollouts {
    @rollouts.get(model) is some(kept) and kept.credit == was.credit and kept.passed == was.passed
  }

  claim every model: Text {
    every id: Text {
      if id == check_in.terminal and (old self).goes_by_hours(model, id) {
        @has_only_changed_silence(old self, model, id)
          and @silence_of(model, id) == (old self).silence_of(model, id)
          and @trial_of(model, id) is some(trial)
          and trial.keeps_to_hours(check_in.shop, @plan, @now)
      } else {
        @trial_of(model, id) == (old self).trial_of(model, id)
      }
    }
  }

  for _, edit rollout in @rollouts {
    invariant every model: Text {
      every id: Text {
        if id == check_in.terminal
            and not _rest.has(model)
            and (old self).goes_by_hours(model, id) {
          (old self).trial_of(model, id) is some(was)
            and @trial_of(model, id) is some(trial)
            and trial.has_followed_hours(was, check_in.shop, @plan, @now, @now)
        } else {
          @trial_of(model, id) == (old self).trial_of(model, id)
        }
      }
    }

    rollout.follow_hours(check_in.terminal, check_in.shop, @plan, @now)
  }
}

// Starts the terminal's observation again, in every rollout but that of the spared model.
fn Gate.interrupt_trials(edit self, id: Str, spared: Str?) {
  claim every model, was in old @rollouts {
    @rollouts.get(model) is some(kept) and kept.credit == was.credit and kept.passed == was.passed
  }

  claim every model: Text {
    every other: Text {
      if other == id and spared != model and (old self).trial_of(model, id) is not none {
        @has_only_lost_run(old self, model, id)
      } else {
        @trial_of(model, other) == (old self).trial_of(model, other)
      }
    }
  }

  for model, edit rollout in @rollouts {
    invariant every name: Text {
      every other: Text {
        is_done = not _rest.has(name) and spared != name
        if other == id and is_done and (old self).trial_of(name, id) is not none {
          @has_only_lost_run(old self, name, id)
        } else {
          @trial_of(name, other) == (old self).trial_of(name, other)
        }
      }
    }

    if spared != model { rollout.interrupt(id) }
  }
}

fn Gate.allow_download(edit self, id: Str, model: Str) -> Permission {
  proved require @fleet.terminals.has(id) and @slots.has_room_for(id)
  claim @plan.updates.get(model) is some(update) and update.version == result.version
  claim @has_slot_for(id, result)
  claim (old @slots).holders.has(id) or @has_new_slot(id)
  claim every holder, slot in (old @slots).holders {
    @slots.holders.get(holder) is some(kept)
      and kept.deadline == slot.deadline
      and kept.length == slot.length
      and (kept == slot or holder == id)
  }

  version = @rollouts[model].update.version
  time_left = @slots.hold(id, version, @now.uptime) - @now.uptime
  Permission { version, until: @now.wall + time_left }
}

fn Gate.allow_install(edit self, id: Str, model: Str) -> Permission {
  proved require @rollouts.get(model) is some(open)
    and not open.is_halted()
    and open.has_room_for(id)
  proved require not @plan.retired.has(id)
  claim @rollouts.get(model) is some(rollout) and not rollout.is_halted()
  claim @is_within_a_wave(old self, model, id)
  claim @plan.updates.get(model) is some(update) and update.version == result.version
  claim every name, was in old @rollouts {
    @rollouts.get(name) is some(kept) and kept.credit == was.credit and kept.passed == was.passed
  }

  // It sends this terminal away, and leaves its neighbors as they were.
  claim @has_sent_away(id, result)
  claim @fleet.terminals.get(id) is some(terminal)
    and (old @fleet).terminals.get(id) is some(was)
    and terminal.model == was.model
    and terminal.shop == was.shop
    and terminal.version == was.version
    and terminal.reading == was.reading
    and terminal.is_forgotten == was.is_forgotten
  claim every other: Text {
    other == id or @fleet.terminals.get(other) == (old @fleet).terminals.get(other)
  }

  claim every shop: Text {
    if (old self).has_cover(id, shop) { @has_cover(id, shop) }
  }

  claim every shop: Text {
    if @has_neighbor_at_risk(id, shop) { (old self).has_neighbor_at_risk(id, shop) }
  }

  claim @has_long_been_unhealthy(id) == (old self).has_long_been_unhealthy(id)

  // It begins this terminal's trial, or else uses up a try.
  claim @leaves_other_trials(old self, model, id)
  claim if (old self).keeps_to_hours() { @keeps_to_hours() }
  claim @trial_of(model, id) is some(trial)
    and if (old self).trial_of(model, id) is some(was) {
      trial.tries == was.tries + 1
        and trial.run == was.run
        and if was.stage is :withdrawn(false) {
          trial.stage is :installing and trial.silence == :running(@now.uptime)
        } else {
          trial.stage == was.stage and trial.silence == was.silence
        }
    } else {
      trial.tries == 1 and trial.stage is :installing and trial.silence == :running(@now.uptime)
    }

  edit rollout = @rollouts[model]

  // allow(slow-guard): it only loops over the plan's few waves.
  rollout.start_trial(id, @now.uptime)
  length = @plan.timing.install_time
  @fleet.start_install(id, rollout.update.version, Install { since: @now.uptime, length })
  Permission { version: rollout.update.version, until: @now.wall + length }
}

// What a known terminal may do now, going by its latest check-in. Reports ask this too.
pub fn Gate.decide(self, id: Str) -> Decision {
  claim if result is not :wait(_) {
    @fleet.terminals.get(id) is some(terminal)
      and @rollouts.get(terminal.model) is some(rollout)
      and not rollout.is_halted()
      and rollout.has_room_for(id)
      and terminal.install is none
      and terminal.version != rollout.update.version
      and terminal.reading is some(reading)
      and reading.battery >= @plan.min_battery
      and (result is :download or reading.downloaded == rollout.update.version)
      and rollout.trials.get(id)?.stage is not some(:observing | :failed(_))
      and (if rollout.trials.get(id) is some(trial) and trial.stage is :withdrawn(_) {
        trial.tries < 2
      })
      and @is_within_a_wave(self, terminal.model, id)
  }

  claim if result is :install {
    @fleet.terminals.get(id) is some(terminal)
      and terminal.reading is some(reading)
      and @plan.shops.get(terminal.shop) is some(shop)
      and reading.unsent_sales == 0
      and shop.is_quiet_at(@now.wall)
      and not shop.leaves_quiet_hours_during(@now.wall, @plan.timing.install_time)
      and (@has_cover(id, terminal.shop)
        or @has_long_been_unhealthy(id)
        or not (shop.is_open_at(@now.wall)
          or shop.opens_during(@now.wall, @plan.timing.install_time)
          or @has_neighbor_at_risk(id, terminal.shop)))
  }

  claim if result is :wait(:last_working_terminal | :neighbor_not_back) {
    @fleet.terminals.get(id) is some(terminal)
      and not @has_cover(id, terminal.shop)
      and not @has_long_been_unhealthy(id)
  }

  claim if result is :wait(:neighbor_not_back) {
    @fleet.terminals.get(id) is some(terminal) and @has_neighbor_at_risk(id, terminal.shop)
  }

  claim if result is :wait(:up_to_date) {
    @fleet.terminals.get(id) is some(terminal)
      and terminal.reading?.is_healthy != false
      and @plan.updates.get(terminal.model)?.version == terminal.version
  }

  claim if result is :wait(:unhealthy) {
    @fleet.terminals.get(id) is some(terminal)
      and terminal.reading?.is_healthy == false
      and not @may_need_fix(id)
  }

  claim result is not :wait(:retired)

  terminal = @fleet.terminals[id]
  rollout = @rollouts.get(terminal.model) else return :wait(:no_update)
  if progress(id, terminal, rollout) is some(reason) { return :wait(reason) }
  if rollout.is_halted() { return :wait(:halted) }

  shop = @plan.shops.get(terminal.shop) else return :wait(:unknown_shop)
  reading = terminal.fresh_reading(@plan, @now.uptime) else return :wait(:offline)

  // A terminal that an earlier update broke still needs to get the fix.
  if not reading.is_healthy and not terminal.runs_given_version() { return :wait(:unhealthy) }

  // A place in the wave is only taken at the install. If a download took it, terminals that can
  // never install could fill the wave.
  if not rollout.has_room_for(id) { return :wait(:wave_full) }
  if rollout.wave().min_sales > 0 and not terminal.has_sold and not rollout.is_trying(id) {
    return :wait(:not_selling)
  }

  if reading.battery < @plan.min_battery { return :wait(:low_battery) }
  if reading.downloaded != rollout.update.version { return @decide_download(id) }

  if reading.unsent_sales > 0 { return :wait(:unsent_sales) }
  if not shop.stays_quiet(@now.wall, @plan.timing.install_time) {
    return :wait(:outside_quiet_hours)
  }

  if @why_shop_needs(id, shop) is some(reason) { return :wait(reason) }

  :install
}

// How far the terminal has got, or none if it still needs the update.
fn progress(id: Str, terminal: Terminal, rollout: Rollout) -> Reason? {
  stage = rollout.trials.get(id)?.stage
  if stage is some(:failed(_)) {
    :failed
  } else if terminal.install is not none {
    :installing
  } else if stage is some(:observing) {
    needs_sales = rollout.wave().min_sales > 0 and rollout.trials[id].awaits_sales(rollout.timing)
    if needs_sales { :awaiting_sales } else { :observing }
  } else if terminal.version == rollout.update.version {
    if terminal.reading is some(reading) and not reading.is_healthy {
      :unhealthy
    } else {
      :up_to_date
    }
  } else if stage is some(:withdrawn(_)) and not rollout.trials[id].has_try_left() {
    :failed
  } else {
    none
  }
}

fn Gate.decide_download(self, id: Str) -> Decision {
  if @slots.is_resting(id) { return :wait(:download_timed_out) }
  if @slots.has_room_for(id) { :download } else { :wait(:no_download_slot) }
}

// Why the shop can't spare this terminal, or none if it can.
fn Gate.why_shop_needs(self, id: Str, shop: Shop) -> Reason? {
  if @fleet.terminals[id].is_broken(@plan) { return none }
  if @fleet.has_neighbor(id, (other, neighbor) => @can_cover(other, neighbor)) { return none }
  if not shop.stays_closed(@now.wall, @plan.timing.install_time) { return :last_working_terminal }

  // Otherwise a bad update could take all of a closed shop's terminals in one night.
  if @fleet.has_neighbor(id, (other, neighbor) => @is_unproven(other, neighbor)) {
    return :neighbor_not_back
  }

  none
}

// An update that hasn't passed may still break, so it's no cover, whatever model is named.
fn Gate.can_cover(self, id: Str, terminal: Terminal) -> Bool {
  terminal.is_working(@plan, @now.uptime)
    and not @rollouts.any(
      (_, rollout) => rollout.update.version == terminal.version and rollout.is_unpassed(id)
    )
}

// Whether the terminal is installing, or is trying one of the plan's updates and hasn't passed.
fn Gate.is_unproven(self, id: Str, terminal: Terminal) -> Bool {
  if terminal.is_installing(@now.uptime) { return true }
  @rollouts.any((_, rollout) => rollout.is_unpassed(id) and rollout.is_trying(id))
}
