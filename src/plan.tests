import json

fn plan_of(loggers: [(Str, [Str])]) -> Text {
  entries = loggers.map(((name, needs)) => {
    list = needs.map(need => json.quote(need)).join(",")
    `{"name":` + json.quote(name) + `,"command":["log"],"needs":[` + list + "]}"
  })

  `{"loggers":[` + entries.join(",") + "]}"
}

fn order_of(loggers: [(Str, [Str])]) -> Text {
  parse(plan_of(loggers)).map(logger => logger.name).join(" ")
}

fn parse_one(fields: Str) -> Logger { parse(`{"loggers":[{` + fields + "}]}")[0] }

expect order_of([]) == ""
expect order_of([("b", []), ("a", [])]) == "b a"
expect order_of([("c", ["b"]), ("b", ["a"]), ("x", []), ("a", [])]) == "x a b c"
expect order_of([("a", []), ("a", [])]) fails Mistake.repeated_name("a")
expect order_of([("a", ["b"])]) fails Mistake.unknown_need("a", "b")
expect order_of([("a", ["a"])]) fails Mistake.circular_needs(["a"])
expect order_of([("a", ["b"]), ("x", []), ("b", ["a"])]) fails Mistake.circular_needs(["a", "b"])

test "a name can't be a path or an option" {
  expect order_of([(each("", "..", "a/b", "-a", "a b"), [])]) fails json.Error { .. }
}

test "seconds may have a fraction" {
  expect parse_one(`"name":"a","command":["log"],"pause_seconds":0.25`).pause_seconds == 250ms
}

test "any quiet_seconds that's accepted reads back once it has been saved" {
  seconds = each("0.000001", "0.5", "86400", "1e12")
  logger = parse_one(`"name":"a","command":["log"],"writes":"/data","quiet_seconds":` + seconds)
  expect json.decode<Logger>(json.encode(logger)) == logger
}

test "a bad or misspelled setting is refused" {
  fields = each(
    `"command":[]`,
    `"command":[""]`,
    `"command":["log","\u0000"]`,
    `"command":["log"],"restarts":-1`,
    `"command":["log"],"stop_seconds":-1`,
    `"command":["log"],"restart":1`,
  )
  expect parse_one(`"name":"a",` + fields) fails json.Error { .. }
}

type Few = Int where 0 <= it < 5

test "needs without a circle are put in order" (links: List<(Few, Few)>) {
  loggers = List.filled_by(5, at => Logger {
    name: "n{at}",
    command: ["log"],
    needs: links.filter(((from, to)) => from == at and to > at).map(((_, to)) => Name("n{to}")),
  })

  ordered = in_prerequisite_order(loggers)
  expect ordered.sorted_by(logger => logger.name[..]) == loggers
  for at, logger in ordered {
    expect logger.needs.all(need => ordered[..at].any(earlier => earlier.name == need))
  }
}
