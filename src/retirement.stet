// Retiring a terminal puts it in three states, which end at different times.
//
// - An id is *retired* while it's in `Plan.retired`. Its check-ins are answered with `retired`, and
//   nothing is learned from them.
// - A terminal is *forgotten* (`Terminal.is_forgotten`) until it *returns*, by checking in once
//   it's off that list. Meanwhile it's nobody's neighbor, and no report lists it.
// - Each of its trials is *withdrawn* (`Stage.withdrawn`) until it has returned, and is either
//   healthy on that update or told to install it again. Meanwhile the trial can't fail, but keeps
//   its place in the wave and its tries.
//
// All three begin when the worker starts, in the records that the gate then resumes from.
part of records

// Forgets these terminals. The permissions that they hold are kept, since they may be using them.
// So are their tries and results, or retiring one could lift a halt or make room in a wave. And
// so are the versions that they were given, since one may return in need of a fix.
pub fn Records.retire(edit self, ids: Set<Text>) {
  claim identical(@rollouts, old @rollouts)
  claim every id: Text {
    if ids.has(id) and (old @terminals).get(id) is some(was) {
      @terminals.get(id) is some(record) and record.is_retired_from(was)
    } else {
      identical(@terminals.get(id), (old @terminals).get(id))
    }
  }

  for id in ids {
    if edit @terminals.get(id) is some(record) { record.retire() }
  }
}

fn TerminalRecord.retire(edit self) {
  claim @is_retired_from(old self)

  @is_forgotten = true
  for _, edit trial in @trials {
    if trial.stage is :failed(failure) { trial.earlier_failure = failure }
    has_passed = trial.stage is :passed | :withdrawn(has_passed: true)
    trial.stage = :withdrawn(has_passed)
  }
}

// An earlier release left a pass withdrawn even once its terminal had returned healthy. Only that
// release forgot which version a terminal was given, so its records can be told by that.
pub fn Records.reinstate_returned(edit self) {
  for _, edit record in @terminals {
    if record.is_forgotten or record.given_version is not none { continue }
    if @rollouts.get(record.model)?.version != record.version { continue }
    if edit record.trials.get(record.model) is some(trial)
        and trial.stage is :withdrawn(has_passed: true) {
      trial.stage = :passed
    }
  }
}

pub spec fn TerminalRecord.is_retired_from(self, was: TerminalRecord) -> Bool {
  @is_forgotten
    and @shop == was.shop
    and @is_installing == was.is_installing
    and @install_time == was.install_time
    and @given_version == was.given_version
    and @earlier_versions == was.earlier_versions
    and @has_slot == was.has_slot
    and @download_time == was.download_time
    and @download_version == was.download_version
    and every model: Text { is_withdrawn_from(@trials.get(model), was.trials.get(model)) }
}

// It neither gains nor loses a place, a try, a pass or a failure.
pub spec fn is_withdrawn_from(kept: TrialRecord?, earlier: TrialRecord?) -> Bool {
  was = earlier else return kept is none
  kept is some(trial)
    and trial.tries == was.tries
    and trial.stage is :withdrawn(has_passed)
    and has_passed == (was.stage is :passed | :withdrawn(has_passed: true))
    and (trial.earlier_failure is not none)
      == (was.stage is :failed(_) or was.earlier_failure is not none)
}
