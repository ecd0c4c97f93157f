// Finds the routes and the rings among numbered places that are linked in pairs. A route or a ring
// never comes to the same place twice.
import graph { UnionFind }

// The link by which `child` was first reached.
pub data Branch { link: Size, parent: Size, child: Size }

pub type Network {
  // These reach everything that's linked, and a place is reached before any branch leaves it.
  pub readonly branches: List<Branch> = [],
  // The other links, each of which closes a ring.
  pub readonly closers: List<Size> = [],
  // For each place, the index of the branch that reached it, if one did.
  arrivals: List<Size?>,
  // Two links have the same number here if some ring has them both.
  blocks: List<Size> = [],
}

pub fn Network.of(places: Size, links: [(Size, Size)]) -> Network {
  claim every branch in result.branches { is_link(links, branch.link, branch.parent, branch.child) }

  var exits = List.filled(places, List<(Size, Size)>())
  for link, (one, other) in links {
    invariant lead_along(exits, links)

    exits[one].push((link, other))
    exits[other].push((link, one))
  }

  var network = Network { arrivals: List.filled(places, none) }
  for root in 0..places {
    if network.arrivals[root] is none { network.spread(root, exits) }
  }

  var is_branch = List.filled(links.size, false), rings = UnionFind.new()
  for branch in network.branches { is_branch[branch.link] = true }
  for link, (one, other) in links {
    if is_branch[link] { continue }
    network.closers.push(link)
    route = network.route(one, other) else panic("the branches reach everything that's linked")
    for step in route { _ = rings.union(link, step) }
  }

  for link in 0..links.size { network.blocks.push(rings.find(link)) }
  network
}

pub spec fn is_link(links: [(Size, Size)], link: Size, one: Int, other: Int) -> Bool {
  links.get(link) is some((from, to))
    and ((from == one and to == other) or (from == other and to == one))
}

spec fn lead_along(exits: [List<(Size, Size)>], links: [(Size, Size)]) -> Bool {
  every place, ways in exits {
    every way in ways { is_link(links, way.0, place, way.1) }
  }
}

fn Network.spread(edit self, root: Size, exits: [List<(Size, Size)>]) {
  claim every branch in @branches {
    (old @branches).has(branch)
      or (exits.get(branch.parent) is some(ways) and ways.has((branch.link, branch.child)))
  }

  var waiting: List<Size> = [root]
  while waiting.pop() is some(parent) {
    for (link, child) in exits[parent] {
      if child == root or @arrivals[child] is not none { continue }
      @arrivals[child] = @branches.size
      @branches.push(Branch { link, parent, child })
      waiting.push(child)
    }
  }
}

// Returns the links on the one route that keeps to the branches.
fn Network.route(self, from: Size, to: Size) -> List<Size>? {
  var one = from, other = to, links = List<Size>()
  while one != other {
    if (@arrivals[one] else -1) < (@arrivals[other] else -1) { swap(edit one, edit other) }
    branch = @branches[try @arrivals[one]]
    links.push(branch.link)
    one = branch.parent
  }

  links
}

// Returns the blocks that these links are in. A *block* is a link and all that share a ring with
// it.
pub fn Network.blocks_with(self, links: [Size]) -> List<List<Size>> {
  var found = Map.of(links, link => (@blocks[link], List<Size>()))
  for link, block in @blocks {
    if edit found.get(block) is some(members) { members.push(link) }
  }

  found.values()
}

// Returns every link that's on some route from one place to the other.
pub fn Network.between(self, from: Size, to: Size) -> List<Size> {
  @blocks_with(@route(from, to) else return []).join([])
}
