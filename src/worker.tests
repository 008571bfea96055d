import file_details
import json
import random
import sim
import system { FakeDisk }
import time
import ./fleet { CheckIn }
import ./support/samples { idle, plan_with, quick_plan, ready, unhealthy, updated }
import ./support/wire { join_lines, line, line_at, words }

with Fs, Disk, FileInfo, FileControl = FakeDisk.new()

// Terminals are mostly heard from on the new version once they've been given it, so that some pass.
fn random_request(gate: Gate, edit rng: random.Rng) -> Request {
  id = "{rng.below(5)}"
  was_told = gate.rollouts["P400"].trials.has(id)
  match rng.below(12) {
    0 => :invalid(Rejection { error: "rubbish", terminals: [id] })
    1 => :check_in(unhealthy(idle(id, "bakery")))
    2..=8 => :check_in(if was_told { updated(id) } else { idle(id) })
    else => :check_in(if was_told { updated(id) } else { ready(id) })
  }
}

// The proof about restarts begins from all of the gate's records, but a batch only saves some.
test "after every batch, the journal has all that the gate knows" {
  rules = plan_with(`"observation": "2h"`, `"observation": "1m"`)
  var seen = Set<Text>()
  for seed in 0..20 {
    io.remove("journal")
    var rng = random.new(u64(seed)), keeper = Keeper.resume(rules, ".", 1m)
    for _ in 0..40 {
      _ = tasks.sleep(if rng.below(15) == 0 { 31m } else { 1m })
      batch = List.filled_by(rng.below(4), _ => random_request(keeper.gate, edit rng))
      before = journal.load(".")
      expect keeper.handle(batch).lines().size == batch.size

      after = journal.load(".")
      expect after == keeper.gate.all_records()
      if after.rollouts != before.rollouts { seen.add("credit") }
      if batch.is_empty() and after != before { seen.add("a change by time alone") }
      if rng.below(20) == 0 { keeper = Keeper.resume(rules, ".", 1m) }
    }
  }

  expect seen == Set.of(["credit", "a change by time alone"])
}

test "the journal keeps up with the gate while terminals are retired and return" {
  var seen = Set<Text>()
  for seed in 0..20 {
    io.remove("journal")
    var rng = random.new(u64(seed))
    for _ in 0..8 {
      var rules = plan_with(`"observation": "2h"`, `"observation": "1m"`)
      rules.timing.install_time = 1m * (1 + rng.below(6))
      rules.retired = Set.of(List.filled_by(rng.below(4), _ => "{rng.below(6)}"))
      var keeper = Keeper.resume(rules, ".", 1m)
      for _ in 0..rng.below(8) {
        _ = tasks.sleep(if rng.below(15) == 0 { 31m } else { 1m })
        before = journal.load(".")
        _ = keeper.handle(List.filled_by(rng.below(6), _ => random_request(keeper.gate, edit rng)))

        after = journal.load(".")
        expect after == keeper.gate.all_records()
        for id, was in before.terminals {
          if not rules.retired.has(id) { continue }
          if was.has_slot and not after.terminals[id].has_slot { seen.add("slot") }
          if was.is_installing and not after.terminals[id].is_installing { seen.add("install") }
        }
      }
    }
  }

  expect seen == Set.of(["slot", "install"])
}

// What somebody else may do to the folder "state" while the worker runs.
table Meddling         | is_harmless: Bool {
  move_folder          | false
  remove_folder        | false
  copy_into_new_folder | false
  move_into_new_folder | false
  move_journal         | false
  replace_journal      | false
  empty_journal        | false
  restore_in_place     | false
  add_a_line           | false
  edit_and_keep_times  | false
  copy_journal         | true
  link_journal         | true
  add_a_file           | true
  write_the_same_bytes | true
}

fn overwrite_journal(contents: [u8]) {
  file = io.open_to_write("state/journal")
  file.resize(0)
  file.add(contents)
}

fn Meddling.apply(self, backup: [u8], edit rng: random.Rng) {
  var contents = io.read("state/journal")
  match self {
    :move_folder => io.rename("state", "other/state")
    :remove_folder => io.remove_tree("state")
    :copy_into_new_folder | :move_into_new_folder => {
      io.rename("state", "other/state")
      io.make_folders("state")
      if self is :copy_into_new_folder {
        io.copy_file("other/state/journal", "state/journal")
      } else {
        io.rename("other/state/journal", "state/journal")
      }
    }
    :move_journal => io.rename("state/journal", "other/journal")
    :replace_journal => io.save("state/journal", contents)
    :empty_journal => overwrite_journal("")
    :restore_in_place => overwrite_journal(backup)
    :add_a_line => overwrite_journal(concat([contents, "\n"]))
    :edit_and_keep_times => {
      was = io.open("state/journal").stat()
      contents[rng.below(contents.size)] ^= 1
      overwrite_journal(contents)
      file_details.set_times("state/journal", was.modified, was.modified)
    }
    :copy_journal => io.copy_file("state/journal", "other/journal")
    :link_journal => file_details.make_hard_link("state/journal", "other/journal")
    :add_a_file => io.save("state/journal.bak", contents)
    :write_the_same_bytes => overwrite_journal(contents)
  }
}

// A batch that needs a save. A large one makes the journal be rewritten.
fn newcomers(prefix: Str, count: Size) -> List<Request> {
  List.filled_by(count, number => Request.check_in(updated("{prefix}-{number}")))
}

test "a batch is answered just when the state is still the worker's own" {
  meddling = each(Meddling.all)
  count = each(0, 1, 40)
  var rng = random.new(u64(each(0..5)))
  io.make_folders("state")
  io.make_folders("other")
  var keeper = Keeper.resume(samples.example_plan(), "state", 1m)
  _ = keeper.handle(newcomers("early", rng.below(40)))
  backup = io.read("state/journal")
  _ = keeper.handle(newcomers("later", rng.below(40)) + [:check_in(idle("a"))])

  _ = tasks.sleep(1s)
  meddling.apply(backup, edit rng)

  // "a" gives up its slot and gets a new one, which by itself leaves nothing to write.
  batch = newcomers("last", count) + [:check_in(updated("a")), :check_in(idle("a"))]
  output = keeper.handle(batch) catch e {
    expect not meddling.is_harmless and "{e}".contains("state was changed")
    return
  }

  expect meddling.is_harmless and output.contains(`"download"`)
  expect journal.load("state") == keeper.gate.all_records()
}

test "of the reports that haven't been printed, the latest is kept" {
  var keeper = Keeper.resume(samples.example_plan(), ".", 1m)
  with Reports = queue.Queue<Text>.new(1) {
    keeper.send_report()
    _ = keeper.handle([:check_in(idle("a"))])
    keeper.send_report()
    expect queue.drain(reports) is [latest] and latest.contains("1 of 2 download slots")
  }
}

// Waits, sends the lines as one batch, and returns each reply's reason to wait, or else its action.
fn Keeper.ask(edit self, delay: Duration, lines: [Text]) -> Text {
  _ = tasks.sleep(delay)
  var parser = protocol.Parser.new()
  words(@handle(parser.parse(join_lines(lines).into_bytes())).lines())
}

// "b" has covered for "a", which has just been told to install.
fn keeper_with_a_installing() -> Keeper {
  var keeper = Keeper.resume(quick_plan(), ".", 1m)
  expect keeper.ask(0s, [line(idle("b")), line(ready("a"))]) == "download install"
  keeper
}

test "a rejected line starts its terminal's observation again" {
  var keeper = keeper_with_a_installing()
  for _ in 0..=7 {
    expect keeper.ask(200ms, [line(updated("a"))]) == "observing"
  }

  expect keeper.ask(0s, [`{"terminal":"a"}`]) == "reject"
  for _ in 0..10 {
    expect keeper.ask(200ms, [line(updated("a"))]) == "observing"
  }

  expect keeper.ask(200ms, [line(updated("a"))]) == "up_to_date"
}

// Every way to spoil one field of this check-in, such that it's still an object that names "a".
fn spoiled_lines(check_in: CheckIn) -> List<Text> {
  members = line(check_in).trim_prefix("\{").trim_suffix("}").split(',').list()
  too_deep = "[".repeat(200) + "]".repeat(200)
  var lines = List<Text>()
  for index, member in members {
    (name, _) = member.cut(':')
    var faults: List<Text> = ["{member},{member}", "{member},{name}:-1", "{name}:-1,{member}"]
    if name != `"terminal"` {
      faults.append(["null", "-1", "0.5", `""`, too_deep].map(value => "{name}:{value}"))
      faults.push(`"unknown":0`)
    }

    for fault in faults {
      spoiled = List.filled_by(members.size, at => if at == index { fault } else { members[at] })
      lines.push("\{{spoiled.join(",")}}")
    }
  }

  lines + lines.map(text => text.replace(`"a"`, `"\u0061"`))
}

test "whatever is wrong with a line, its terminal is no cover until it's heard again" {
  var keeper = Keeper.resume(quick_plan(), ".", 1m)
  for spoiled in spoiled_lines(idle("a")) {
    expect keeper.ask(0s, [line(idle("a")), spoiled, line(ready("b"))])
      == "download reject last_working_terminal"
  }

  expect keeper.ask(0s, [line(idle("a")), line(ready("b"))]) == "download install"
}

test "whatever is wrong with a line, no observation lasts through it" {
  var keeper = keeper_with_a_installing()
  for spoiled in spoiled_lines(updated("a")) {
    for _ in 0..3 {
      expect keeper.ask(900ms, [line(updated("a"))]) == "observing"
    }

    expect keeper.ask(0s, [spoiled]) == "reject"
  }
}

test "a rejected line fails nobody, takes nothing back and is still silence" {
  sim.set_max_delay(0ms)  // The silence is timed to the millisecond.
  var keeper = keeper_with_a_installing()
  spoiled = spoiled_lines(unhealthy(idle("a"))) + [`{"terminal":"b"}`]
  var saved = journal.load(".")
  _ = keeper.ask(0s, spoiled)
  expect journal.load(".") == saved

  has_passed = each(false, true)
  for _ in 0..if has_passed { 3 } else { 1 } { _ = keeper.ask(1s, [line(updated("a"))]) }
  saved = journal.load(".")
  for _ in 0..2 { _ = keeper.ask(1s, spoiled) }
  expect journal.load(".") == saved

  _ = keeper.ask(1ms, spoiled)
  expect keeper.gate.rollouts["P400"].trials["a"].stage
    == if has_passed { :passed } else { :failed(:silent) }
}

test "a rejected line that doesn't name a known terminal changes nothing" {
  nameless = each(
    `{"terminal":"stranger"}`,
    `{"terminal":["a"]}`,
    `{"inner":{"terminal":"a"}}`,
    `[{"terminal":"a"}]`,
    `{"terminal":"a"`,
    line(CheckIn { ..idle("a"), shop: "x".repeat(64 * 1024) }),
  )
  var keeper = Keeper.resume(quick_plan(), ".", 1m)
  expect keeper.ask(0s, [line(idle("a")), nameless, line(ready("b"))]) == "download reject install"
  expect keeper.gate.fleet.terminals.keys() == ["a", "b"]
}

test "a check-in's time may be 25s out either way, but not 35s" {
  (behind, ahead, expected) = each(
    (25s, 25s, "last_working_terminal install"),
    (35s, 25s, "reject last_working_terminal"),
    (25s, 35s, "last_working_terminal reject"),
  )
  var keeper = Keeper.resume(quick_plan(), ".", 1m)
  first = line_at(ready("a"), json.encode(Clock.now() - behind))
  second = line_at(ready("b"), json.encode(Clock.now() + ahead))
  expect keeper.ask(0s, [first, second]) == expected
}

test "a malformed time is rejected" {
  var keeper = Keeper.resume(quick_plan(), ".", 1m)
  now = json.encode(Clock.now())
  at = each(now.replace("Z", ""), "{now},\"at\":{now}", "{Clock.now().seconds()}", `""`, `"soon"`)
  expect keeper.ask(0s, [line(idle("a")), line_at(idle("a"), at), line(ready("b"))])
    == "download reject last_working_terminal"
}

// The line's age is negative if the gateway's clock is ahead. It may be held up after it's parsed.
test "a check-in counts just when it's within 30s of the time when it's answered" {
  sim.set_max_delay(0ms)  // The ages are timed to the millisecond.
  age_ms = each(-3_600_000, -30_001, -30_000, 0, 29_000, 30_000, 30_001, 3_600_000)
  held_up = each(0s, 1ms, 1s, 1h)
  offset_minutes = each(0, 60, -330)
  var keeper = Keeper.resume(samples.example_plan(), ".", 1m)
  expect keeper.ask(0s, [line(ready("a"))]) == "last_working_terminal"

  received = Clock.now() - 1ms * age_ms
  at = time.Timestamp.of(received).format_with_offset(offset_minutes)
  var parser = protocol.Parser.new()
  batch = parser.parse(concat([line_at(ready("a"), json.quote(at)), "\n"]))
  _ = tasks.sleep(held_up)

  is_timely = (age_ms + held_up.ms()).abs() <= 30_000
  expect keeper.handle(batch).contains("more than 30s") == not is_timely
  expect keeper.ask(0s, [line(ready("b"))])
    == if is_timely { "install" } else { "last_working_terminal" }
}
