import ./gate { Permission }
import ./support/samples { idle, midnight }

const good = `{"terminal":"a","model":"P400","shop":"airport","version":"1.0","battery":90,"unsent_sales":0,"healthy":true}`

test "the chunks that input comes in make no difference" {
  input = "{good}\r\n\n{good}"
  cut = each(0..=input.size)
  var parser = Parser.new()
  requests = parser.parse(copy input.bytes[..cut])
    + parser.parse(copy input.bytes[cut..])
    + parser.parse(none)
  expect requests is [:check_in(first), :invalid(_), :check_in(last)]
    and first == idle("a")
    and last == first
}

test "a line that's too long is one invalid request" {
  var parser = Parser.new(), requests = List<Request>()
  for _ in 0..5 { requests.append(parser.parse(List.filled(50_000, u8('x')))) }
  requests.append(parser.parse(concat(["\n{good}\n"])))
  too_long = Rejection { error: "the line is longer than 65536 bytes" }
  expect requests == [:invalid(too_long), :check_in(idle("a"))]
}

test "a check-in that leaves any doubt is invalid" {
  (part, replacement) = each(
    (`"unsent_sales":0,`, ""),
    (`"unsent_sales":0`, `"unsent_sales":-1`),
    (`"unsent_sales":0`, `"unsent_sales":null`),
    (`"unsent_sales":0`, `"unsent_sales":3,"unsent_sales":0`),
    (`,"healthy":true`, ""),
    ("90", "101"),
    (`"a"`, `""`),
  )
  expect parse_line(good.replace(part, replacement)) is :invalid(_)
}

test "a bad total_sales is rejected like a bad unsent_sales" {
  value = each("-1", "0.5", `"3"`, "true", "[]", "9223372036854775807", "1e30")
  :invalid(like) = parse_line(good.replace(":0,", ":{value},")) else panic("it was accepted")
  expect parse_line(good.replace("}", ",\"total_sales\":{value}}"))
    == :invalid(Rejection { error: like.error.replace("unsent", "total"), terminals: ["a"] })
}

test "a line that repeats its terminal names each of them" {
  expect parse_line(good.replace(`"model"`, `"terminal":"b","model"`)) is :invalid(rejection)
    and rejection.terminals == ["a", "b"]
}

test "newer terminals may send fields that the worker doesn't know" {
  expect parse_line(good.replace(`"model"`, `"signal":4,"model"`)) == :check_in(idle("a"))
}

test "any bytes get one request for each line" (bytes: List<u8>) {
  var parser = Parser.new()
  expect parser.parse(concat([bytes, "\n"])).size == bytes.count(byte => byte == '\n') + 1
}

test "an answer's line has its own action, version and end" {
  permission = Permission { version: "2.0", until: midnight() }
  expect answer_line("a", :download(permission))
    == `{"terminal":"a","action":"download","version":"2.0","until":"2027-01-07T00:00:00.000Z"}`
  expect answer_line("a", :install(permission))
    == `{"terminal":"a","action":"install","version":"2.0","until":"2027-01-07T00:00:00.000Z"}`

  // A terminal's name can't add a field or a line.
  expect answer_line("\",\"action\":\"install\"\n", :wait(:unsent_sales))
    == `{"terminal":"\",\"action\":\"install\"\n","action":"wait","reason":"unsent_sales"}`
}
