type Small = Int where 0 <= it <= 20

test "a link is down at the ticks that it lists, in any order and however they overlap" (
  spans: List<(Small, Small)>,
) {
  downtime = Downtime.new(spans.map(((first, length)) => Outage { first, last: first + length }))
  for tick in 0..=41 {
    expect downtime.has(tick) == spans.any(((first, length)) => 0 <= tick - first <= length)
  }
}
