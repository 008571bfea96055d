// Writes check-ins as the worker reads them, and reads its replies.
import json
import ../fleet { CheckIn }

pub fn line(check_in: CheckIn) -> Text { json.encode(check_in) }

// The check-in's line, with this JSON as its `at`.
pub fn line_at(check_in: CheckIn, at: Str) -> Text { line(check_in).replace("}", ",\"at\":{at}}") }

// The check-in's line, with this JSON as its `battery`.
pub fn line_with_battery(check_in: CheckIn, battery: Str) -> Text {
  line(check_in).replace("\"battery\":{check_in.battery}", "\"battery\":{battery}")
}

pub fn join_lines(lines: [Text]) -> Text { lines.map(text => text + "\n").join("") }

pub fn input_for(check_ins: [CheckIn]) -> Text { join_lines(check_ins.map(line)) }

data Reply is json.Json { action: Text, reason: Text? }

// Each reply's reason to wait, or else its action.
pub fn words(output: [Str]) -> Text {
  output
    .map(text => {
      reply = json.try_decode<Reply>(text) else panic("not a reply")
      reply.reason else reply.action
    })
    .join(" ")
}
