fn profile_of(options: Str) -> Profile {
  parse("router a b\nlink a b {options}").links.values[0].profile
}

fn mistake_in(text: Str) -> Text {
  _ = parse(text) catch e { return "{e.line_number}: {e.message}" }
  "none"
}

fn mistake_in_link(options: Str) -> Text { mistake_in("router a b\nlink a b {options}") }

test "comments, blank lines, tabs, CR LF and a byte-order mark are allowed" {
  network = parse("\u{feff}# A mesh\r\n\r\nrouter a\tb # two\r\n  router café\nlink a café base=1")
  expect network.routers.values.map(router => router.name) == ["a", "b", "café"]
  expect network.links.size() == 1
}

test "a comment ends at a CR that has no LF after it" {
  network = parse("# A mesh\rrouter a b\rlink a b base=1\r")
  expect (network.routers.size(), network.links.size()) == (2, 1)
}

table Ending | text: Str {
  lf         | "\n"
  cr_lf      | "\r\n"
  cr         | "\r"
}

// What surrounds the words of one line.
data Layout { is_indented: Bool, comment: Text?, ending: Ending }

fn laid_out(words: Str, layout: Layout) -> Text {
  indent = if layout.is_indented { "\t" } else { "" }
  comment = layout.comment.map(text => "#{text.replace("\r", "").replace("\n", "")}") else ""
  "{indent}{words} {comment}{layout.ending.text}"
}

test "every line counts, and keeps its number, however the lines are laid out" (
  layouts: [Layout; 6],
) {
  lines = ["", "router a b", "router c", "link a b base=1", "", "link b c base=2 down=3"]
  file = List.filled_by(lines.size, index => laid_out(lines[index], layouts[index])).join("")
  (network, plain) = (parse(file), parse(lines.join("\n")))
  expect network.routers.values.map(router => router.name) == ["a", "b", "c"]
  expect network.links.values.map(link => link.profile)
    == plain.links.values.map(link => link.profile)
  expect mistake_in("{file}router a") == "7: there's already a router named a"
}

test "a link's options come in any order" {
  expect profile_of("down=7 ceiling=20 period=60 base=10.5 down=100..150 floor=8 drift=0.125")
    == Profile {
      base: 10.5,
      drift: 0.125,
      floor: 8,
      ceiling: 20,
      period: 60,
      downtime: Downtime.new([Outage { first: 7, last: 7 }, Outage { first: 100, last: 150 }]),
    }
}

test "by default, the floor and the ceiling are as far as the drift reaches" {
  expect profile_of("base=10") == Profile {
    base: 10,
    drift: 0,
    floor: 10,
    ceiling: 10,
    period: 100,
    downtime: Downtime.new([]),
  }

  expect profile_of("base=10 drift=4") is Profile { floor: 6, ceiling: 14, .. }
  expect profile_of("base=10 drift=1000000") is Profile { floor: 0, ceiling: 1_000_000, .. }
}

test "a mistake in the mesh's shape is reported with its line" {
  usage = "expected `router NAME...` or `link NAME NAME base=MS ...`"
  expect mistake_in(each("router", "link a", "node a")) == "1: {usage}"
  expect mistake_in("router a\n\nrouter a") == "3: there's already a router named a"
  expect mistake_in("router a\u{1b}") == "1: a router's name can't hold a control character"
  expect mistake_in("router a\nlink a b base=1") == "2: no router named b comes before this line"
  expect mistake_in("router a\nlink a a base=1") == "2: a link can't join a to itself"
  expect mistake_in_link("base=1\nlink b a base=2") == "3: b and a already have a link"
}

test "a link's options have to be known, and to agree" {
  expect mistake_in_link("drift=1") == "2: a link needs base=MS"
  expect mistake_in_link("base=1 base=1") == "2: base is given twice"
  expect mistake_in_link("base=5 floor=5.001") == "2: floor is above base"
  expect mistake_in_link("base=5 ceiling=4.999") == "2: ceiling is below base"

  word = each("speed=1", "base", "=")
  expect mistake_in_link(word)
    == "2: expected base=, drift=, floor=, ceiling=, period= or down=, but found {word}"
}

test "a latency has to be in range" {
  expect mistake_in_link("base={each("", "-1", "1000000.001", "0.0001", "5ms", "nan")}")
    == "2: base must be from 0 to 1000000 ms, with at most 3 decimal places"
}

test "a period has to be in range" {
  expect mistake_in_link("base=1 period={each("9", "10.5", "1000000000001")}")
    == "2: period must be from 10 to 1000000000000 ticks"
}

test "an outage has to be in order and in range" {
  expect mistake_in_link("base=1 down={each("5..4", "..4", "4..", "-1", "1..2..3")}")
    == "2: down must be TICK or FIRST..LAST, in order, from 0 to 1000000000000"
}

test "a damaged file is read or refused, without a panic" (position: u16, new_byte: u8?) {
  var file = copy "router a b\nlink a b base=9 drift=4 floor=8 ceiling=20 period=60 down=1..5".bytes
  index = Int(position) % file.size
  if new_byte is some(byte) { file[index] = byte } else { file.truncate(index) }
  _ = mistake_in(file.utf8_lossy())
}
