// How the parts are joined, and the pressures that balance the junctions if every part is linear.
//
// Junctions are removed one at a time by the star-mesh transform, which joins each one's neighbors
// to each other in its place. That's Gaussian elimination with no subtraction of conductances, so
// it stays accurate when a boiler's header and a nearly shut valve differ by many powers of ten.

import ./heating { Part }

// A part's two junctions, renumbered from zero.
pub data Ends { from: Size, to: Size }

// A link stands for all the parts and removed junctions between one pair of junctions.
data Arm { neighbor: Size, link: Size }

// `mesh` has the link between each pair of the arms' neighbors.
data Star { junction: Size, arms: List<Arm>, mesh: List<Size> }

pub type Network {
  pub readonly ends: List<Ends>,
  pub readonly junction_count: Size,
  // The caller's number for each junction.
  junctions: List<Int>,
  part_links: List<Size>,
  link_count: Size,
  // Every junction, in the order of removal.
  stars: List<Star>,
}

// For each junction, the link to each of its neighbors that hasn't been removed.
type Links { neighbors: List<Map<Size, Size>>, count: Size = 0 }

pub fn Network.new(parts: [Part]) -> Network {
  var numbers = Map<Int, Size>(), ends = List<Ends>()
  for part in parts {
    from = renumber(edit numbers, part.from)
    ends.push(Ends { from, to: renumber(edit numbers, part.to) })
  }

  var links = Links { neighbors: List.filled_by(numbers.size, _ => Map<Size, Size>()) }
  part_links = ends.map(pair => links.join(pair.from, pair.to))
  stars = links.remove_all()
  Network {
    ends,
    junction_count: numbers.size,
    junctions: numbers.keys(),
    part_links,
    link_count: links.count,
    stars,
  }
}

fn renumber(edit numbers: Map<Int, Size>, junction: Int) -> Size {
  next = numbers.size
  numbers.get_or_insert(junction, next)
}

// Returns the link between two junctions, adding it if it's new.
fn Links.join(edit self, a: Size, b: Size) -> Size {
  if @neighbors[a].get(b) is some(link) { return link }
  link = @count
  @count += 1
  @neighbors[a][b] = link
  @neighbors[b][a] = link
  link
}

// Removes the junction with the fewest neighbors each time. In ordinary pipework that's never more
// than three, so the work grows in proportion to the size of the system.
fn Links.remove_all(edit self) -> List<Star> {
  var queue = Heap<(Int, Size)>(), stars = List<Star>()
  var is_removed = List.filled(@neighbors.size, false)
  for junction, neighbors in @neighbors { queue.push((neighbors.size, junction), (a, b) => a < b) }

  while queue.pop((a, b) => a < b) is some((degree, junction)) {
    // A junction is queued again whenever its neighbors change, which leaves stale entries.
    if is_removed[junction] or degree != @neighbors[junction].size { continue }
    is_removed[junction] = true
    star = @remove(junction)
    for arm in star.arms {
      queue.push((@neighbors[arm.neighbor].size, arm.neighbor), (a, b) => a < b)
    }

    stars.push(star)
  }

  stars
}

fn Links.remove(edit self, junction: Size) -> Star {
  arms = @neighbors[junction].map((neighbor, link) => Arm { neighbor, link })
  var mesh = List<Size>()
  for at, arm in arms {
    _ = @neighbors[arm.neighbor].swap_remove(junction)
    for earlier in arms[..at] { mesh.push(@join(arm.neighbor, earlier.neighbor)) }
  }

  Star { junction, arms, mesh }
}

// Returns the pressure drop along each part, given the pressure at each junction.
pub fn Network.drops(self, pressures: [F64]) -> List<F64> {
  @ends.map(pair => pressures[pair.from] - pressures[pair.to])
}

// Returns the pressure at each of the caller's junctions that fits the drops best, by least
// squares. The fit is exact if they add up to zero around every loop.
pub fn Network.fitted_pressures(self, drops: [F64]) -> Map<Int, F64> {
  pressures = @balancing_pressures(drops.map(drop => -drop), List.filled(drops.size, 1.0))
  Map.of_pairs(List.filled_by(pressures.size, at => (@junctions[at], pressures[at])))
}

// Returns the flows into each junction, less the flows out of it.
pub fn Network.net_inflows(self, flows: [F64]) -> List<F64> {
  var inflows = List.filled(@junction_count, 0.0)
  for at, pair in @ends {
    inflows[pair.from] -= flows[at]
    inflows[pair.to] += flows[at]
  }

  inflows
}

// Returns the pressures at the junctions that balance them all, if a part's flow is
// `flows[at] + conductances[at] * drop`. A conductance may only be zero if the part's ends are
// joined by others whose conductances are above zero.
pub fn Network.balancing_pressures(self, flows: [F64], conductances: [F64]) -> List<F64> {
  var inflows = @net_inflows(flows), linked = List.filled(@link_count, 0.0)
  for at, link in @part_links { linked[link] += conductances[at] }
  for star in @stars { star.spread(edit inflows, edit linked) }

  var pressures = List.filled(@junction_count, 0.0)
  for star in reverse @stars {
    // The last junction of each separate system has no arms, and stays at zero pressure.
    if star.arms.is_empty() { continue }
    pull = star.arms.sum(arm => linked[arm.link] * pressures[arm.neighbor])
    pressures[star.junction] = (inflows[star.junction] + pull) / star.conductance(linked)
  }

  pressures
}

fn Star.conductance(self, linked: [F64]) -> F64 { @arms.sum(arm => linked[arm.link]) }

// Hands the junction's inflow and conductance on to its neighbors.
fn Star.spread(self, edit inflows: [F64], edit linked: [F64]) {
  total = @conductance(linked)
  var pair = 0
  for at, arm in @arms {
    fraction = linked[arm.link] / total
    inflows[arm.neighbor] += fraction * inflows[@junction]
    for earlier in @arms[..at] {
      linked[@mesh[pair]] += fraction * linked[earlier.link]
      pair += 1
    }
  }
}
