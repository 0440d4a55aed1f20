// Each router's hop has a latency of its own, so a sum shows which were taken.
fn hops_to(next: [Size?]) -> List<Hop?> {
  List.filled_by(next.size, router => {
    next[router].map(to => Hop { to, latency: mesh.Millis.units(1 << router) })
  })
}

// Sends one probe, a hop at a time.
fn fate_slowly(hops: [Hop?], destination: Size, sender: Size) -> Fate {
  var router = sender, passed = List<Size>(), micros = 0
  while router != destination {
    if passed.has(router) { return :looped }
    passed.push(router)
    hop = hops[router] else return :dropped
    micros += hop.latency.units
    router = hop.to
  }

  :delivered(micros)
}

test "a probe shares the fate of the router that it's passed to" {
  expect fates(hops_to([none, 2, 0, 4, 5, 4, 7, none]), 0)
    == [:delivered(0), :delivered(6), :delivered(4), :looped, :looped, :looped, :dropped, :dropped]
}

test "in every table of up to five routers, each probe ends as it would by itself" {
  for size in 1..=5 {
    choices = size + 1
    for number in 0..choices.pow(size) {
      hops =
        hops_to(List.filled_by(size, router => Size.of(number / choices.pow(router) % choices - 1)))
      for destination in 0..size {
        expect fates(hops, destination)
          == List.filled_by(size, sender => fate_slowly(hops, destination, sender))
      }
    }
  }
}
