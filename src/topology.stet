// Reads a topology file, whose lines look like these:
//
//     router hill mill  # Routers come before their links.
//     link hill mill base=10 drift=4 floor=8 ceiling=20 period=60 down=100..150
import ./downtime { Downtime, Outage }
import ./mesh { Latency, Mesh, Period, Profile, Tick, max_latency, max_ticks, min_period }

const default_period: Period = 100

pub data Mistake { line_number: Int, message: Text }

// A mistake whose line isn't known yet.
data Problem { message: Text }

type Option = base | drift | floor | ceiling | period | down

pub fn parse(text: Str) -> Mesh uses nothing {
  var network = Mesh.new()
  for index, line in with_lf_endings(text).trim_prefix("\u{feff}").lines() {
    (content, _) = line.cut('#')
    add_line(edit network, content.words().list()) catch e {
      message = match e {
        Problem(problem) => problem.message
        mesh.Refusal(refusal) => describe(refusal)
      }

      fail Mistake { line_number: index + 1, message }
    }
  }

  network
}

// A line may also end in a CR alone, which `lines` doesn't split at.
fn with_lf_endings(text: Str) -> Text { text.replace("\r\n", "\n").replace("\r", "\n") }

fn add_line(edit network: Mesh, words: [Str]) {
  match words {
    [] => {}
    ["router", _, ..] => for name in words[1..] {
      if name.char_list().any(c => c.is_unsafe_to_print()) {
        fail Problem { message: "a router's name can't hold a control character" }
      }

      network.add_router(name)
    }
    ["link", from, to, ..] => network.add_link(from, to, parse_profile(words[3..]))
    else => fail Problem { message: "expected `router NAME...` or `link NAME NAME base=MS ...`" }
  }
}

fn describe(refusal: mesh.Refusal) -> Text {
  match refusal {
    :repeated_router(name) => "there's already a router named {name}"
    :unknown_router(name) => "no router named {name} comes before this line"
    :link_to_itself(name) => "a link can't join {name} to itself"
    :repeated_link(from, to) => "{from} and {to} already have a link"
  }
}

fn parse_profile(words: [Str]) -> Profile {
  var latencies = Map<Option, Latency>(), period = default_period, outages = List<Outage>()
  var given = List<Option>()
  for word in words {
    (option, value) = parse_option(word)
    if option != :down and given.has(option) {
      fail Problem { message: "{option.name} is given twice" }
    }

    given.push(option)
    match option {
      :base | :drift | :floor | :ceiling => latencies[option] = parse_latency(option, value)
      :period => period = parse_period(value)
      :down => outages.push(parse_outage(value))
    }
  }

  base = latencies.get(:base) else fail Problem { message: "a link needs base=MS" }
  drift = latencies.get(:drift) else 0
  floor = latencies.get(:floor) else max(base - drift, 0)
  ceiling = latencies.get(:ceiling) else min(base + drift, max_latency)
  if floor > base { fail Problem { message: "floor is above base" } }
  if ceiling < base { fail Problem { message: "ceiling is below base" } }

  Profile { base, drift, floor, ceiling, period, downtime: Downtime.new(outages) }
}

fn parse_option(word: Str) -> (Option, Str) {
  if word.cut('=') is (name, some(value)) and Option.from_name(name) is some(option) {
    return (option, value)
  }

  fail Problem {
    message: "expected base=, drift=, floor=, ceiling=, period= or down=, but found {word}",
  }
}

fn parse_latency(option: Option, text: Str) -> Latency {
  if mesh.Millis.read(text) is some(millis) and 0 <= millis <= max_latency { return millis }
  limit = max_latency.text().without_trailing_zeros()
  fail Problem {
    message: "{option.name} must be from 0 to {limit} ms, with at most 3 decimal places",
  }
}

fn parse_period(text: Str) -> Period {
  if text.to_int() is some(ticks) and min_period <= ticks <= max_ticks { return ticks }
  fail Problem { message: "period must be from {min_period} to {max_ticks} ticks" }
}

fn parse_outage(text: Str) -> Outage {
  (from, to) = text.cut_text("..")
  if parse_tick(from) is some(first) and parse_tick(to else from) is some(last) and first <= last {
    return Outage { first, last }
  }

  fail Problem { message: "down must be TICK or FIRST..LAST, in order, from 0 to {max_ticks}" }
}

fn parse_tick(text: Str) -> Tick? { Tick.of(try text.to_int()) }
