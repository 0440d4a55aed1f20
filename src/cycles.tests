// Tries each node in turn as the lowest of a cycle.
fn find_slowly(next: [Size?]) -> List<List<Size>> {
  var cycles = List<List<Size>>()
  for start in 0..next.size {
    var nodes: List<Size> = [start], ahead = next[start]
    while ahead is some(node) and node > start and not nodes.has(node) {
      nodes.push(node)
      ahead = next[node]
    }

    if ahead == start { cycles.push(nodes) }
  }

  cycles
}

test "a node that only leads into a cycle isn't part of it" {
  expect find([3, 2, 3, 1, none, 4]) == [[1, 2, 3]]
}

test "every graph of up to five nodes has the cycles that a slow search finds" {
  for size in 0..=5 {
    choices = size + 1
    for number in 0..choices.pow(size) {
      next: List<Size?> =
        List.filled_by(size, node => Size.of(number / choices.pow(node) % choices - 1))
      expect find(next).sorted() == find_slowly(next)
    }
  }
}
