test "rings that only touch are separate" {
  network = Network.of(6, [(0, 1), (1, 2), (2, 0), (2, 3), (3, 2), (3, 4), (4, 4)])
  expect network.blocks_with([1, 6, 2]) == [[0, 1, 2], [6]]
  expect network.between(2, 4).sorted() == [3, 4, 5]
  expect network.between(2, 5).is_empty() and network.between(2, 2).is_empty()
}

// Tries every way to go on from the last of these places.
fn links_on_routes(links: [(Size, Size)], visited: List<Size>, goal: Size) -> Set<Size> {
  here = visited[visited.size - 1]
  var found = Set<Size>()
  for link, (one, other) in links {
    next = if one == here { other } else { one }
    if (one != here and other != here) or visited.has(next) { continue }
    onward: Set<Size> = if next == goal {
      Set.of([link])
    } else {
      links_on_routes(links, visited + [next], goal)
    }

    if not onward.is_empty() { found.add(link) }
    found.add_all(onward)
  }

  found
}

type Place = Int where 0 <= it <= 5
type Links = List<(Place, Place)> where it.size <= 9

test "the links between two places are those that trying every route finds" (drawn: Links) {
  links = drawn.map(((one, other)) => (Size(one), Size(other)))
  network = Network.of(6, links)
  expect network.branches.size + network.closers.size == links.size
  for from in 0..6 {
    for to in 0..6 {
      expect Set.of(network.between(from, to)) == links_on_routes(links, [from], to)
    }
  }
}
