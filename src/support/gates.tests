// Drives a gate through check-ins and restarts, and makes those that several rules' tests start
// from.
import ../fleet { CheckIn }
import ../gate { Gate }
import ../plan { Plan }
import ./samples {
  after, example_plan, idle, midnight, plan_with, quick_plan, ready, sold, updated,
}

pub fn new_gate(plan: Plan = example_plan()) -> Gate { Gate.new(plan, midnight()) }

// Sends the check-ins at this time, and returns each answer's action or its reason to wait.
pub fn ask(edit gate: Gate, uptime: Duration, check_ins: [CheckIn]) -> Text {
  _ = gate.advance(after(uptime))
  var words = List<Text>()
  for check_in in check_ins {
    words.push(match gate.answer(check_in) {
      :download(_) => "download"
      :install(_) => "install"
      :wait(reason) => reason.name
    })
  }

  words.join(" ")
}

// Sends the check-ins every minute from one time to the other, and expects the same answers each
// time.
pub fn keep_asking(
  edit gate: Gate,
  from: Duration,
  to: Duration,
  check_ins: [CheckIn],
  expected: Str,
) {
  for minute in from / 1m..=to / 1m { expect ask(edit gate, 1m * minute, check_ins) == expected }
}

// Takes an updated terminal through the whole of the observation in `quick_plan`.
pub fn stays_healthy(edit gate: Gate, id: Str, from: Duration) {
  for step in 0..2 {
    expect ask(edit gate, from + 1s * step, [updated(id)]) == "observing"
  }

  expect ask(edit gate, from + 2s, [updated(id)]) == "up_to_date"
}

// How many were told to install, have passed and have failed.
pub fn totals(gate: Gate) -> (Int, Int, Int) {
  rollout = gate.rollouts["P400"]
  (rollout.trials.size, rollout.passed, rollout.failed)
}

pub fn restarted_with(gate: Gate, plan: Plan) -> Gate {
  Gate.new(plan, midnight(), gate.all_records())
}

pub fn restarted(gate: Gate) -> Gate { restarted_with(gate, gate.plan) }

// Restarts it with just these on the plan's list.
pub fn retiring(gate: Gate, ids: [Text]) -> Gate {
  restarted_with(gate, Plan { ..gate.plan, retired: Set.of(ids) })
}

pub fn retiring_nobody(gate: Gate) -> Gate { retiring(gate, []) }

// Restarts it twice, so that the terminal is off the list again, and returns at its next check-in.
pub fn retired_and_repaired(gate: Gate, id: Str) -> Gate { retiring_nobody(retiring(gate, [id])) }

// "a" and "b" were told to install at the airport, and have failed as silent.
pub fn halted_gate() -> Gate {
  var gate = new_gate()
  expect ask(edit gate, 0s, [idle("spare"), ready("a"), ready("b")]) == "download install install"
  expect ask(edit gate, 31m, [ready("c")]) == "halted"
  gate
}

pub type Reached = installing | observing | passed | failed

// "a" has got this far on its first try, at the airport, with `quick_plan`.
pub fn gate_where_a_is(stage: Reached) -> Gate {
  var gate = new_gate(quick_plan())
  expect ask(edit gate, 0s, [idle("spare"), ready("a")]) == "download install"
  match stage {
    :installing => {}
    :observing => expect ask(edit gate, 0s, [updated("a")]) == "observing"
    :passed => stays_healthy(edit gate, "a", 0s)
    :failed => expect ask(edit gate, 3s, [ready("a")]) == "failed"
  }

  gate
}

// The first wave asks for 3 sales. The observation of "a" begins at 08:00, with a count of 100.
pub fn gate_needing_sales() -> Gate {
  var gate = new_gate(plan_with(`"size": 3,`, `"size": 3, "min_sales": 3,`))
  expect ask(edit gate, 8h, [
    idle("spare"),
    sold(ready("a"), 1),
    sold(ready("a"), 2),
    sold(updated("a"), 100),
  ]) == "not_selling not_selling install observing"
  gate
}
