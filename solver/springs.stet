// Finds how far forces move the nodes of a network of springs in which some nodes are fixed. The
// network is factored once (a sparse LDLᵀ factorization of its Laplacian), and each solve then
// takes two passes over the factor.

import ./element { Point }
import ./elimination

// A spring of zero length. Several may join the same nodes. A strength may be negative, as it is
// opposite an obtuse angle, as long as the whole network resists every movement.
pub data Spring { from: Int, to: Int, strength: F64 }

// The free nodes are numbered by rank, which is their place in the order of elimination.
pub type Network {
  nodes: List<Int>,
  // The total strength of each node's springs at the moment it's eliminated.
  pivots: List<F64>,
  // Entries starts[rank]..starts[rank + 1] say what share of that strength leads to each later
  // rank, in rising order.
  starts: List<Int>,
  rows: List<u32>,
  shares: List<F64>,
}

// Returns none if a pivot shows that some movement isn't resisted, as far as an F64 can tell.
pub fn Network.factor(is_fixed: [Bool], springs: [Spring]) -> Network? {
  claim if result is some(network) {
    every node, stays in is_fixed { not (stays and network.moves(node)) }
  }

  plan = elimination.plan(free_neighbors(is_fixed, springs))
  nodes = plan.order.filter(node => not is_fixed[node])
  var ranks: List<Int?> = List.filled(is_fixed.size, none)
  for rank, node in nodes { ranks[node] = rank }

  var starts: List<Int> = [0], rows = List<u32>()
  for node in nodes {
    start = rows.size
    for later in plan.columns[node] { rows.push(u32(ranks[later] else panic("a column is free"))) }
    rows[start..].sort()
    starts.push(rows.size)
  }

  var network = Network { nodes, pivots: [], starts, shares: List.filled(rows.size, 0.0), rows }
  anchors = network.enter(ranks, springs)
  if network.eliminate(anchors) { network } else { none }
}

fn free_neighbors(is_fixed: [Bool], springs: [Spring]) -> List<List<Int>> {
  var neighbors = List.filled(is_fixed.size, List<Int>())
  for spring in springs {
    if is_fixed[spring.from] or is_fixed[spring.to] { continue }
    neighbors[spring.from].push(spring.to)
    neighbors[spring.to].push(spring.from)
  }

  for edit list in neighbors {
    list.sort()
    list.dedup()
  }

  neighbors
}

// Puts the strength of each spring between free nodes in its entry of `shares`, and returns how
// strongly each rank is anchored to fixed nodes.
fn Network.enter(edit self, ranks: [Int?], springs: [Spring]) -> List<F64> {
  var anchors = List.filled(@nodes.size, 0.0)
  for spring in springs {
    match (ranks[spring.from], ranks[spring.to]) {
      (some(a), some(b)) => @shares[@entry(min(a, b), max(a, b))] += spring.strength
      (some(rank), none) | (none, some(rank)) => anchors[rank] += spring.strength
      (none, none) => {}
    }
  }

  anchors
}

fn Network.entry(self, rank: Int, later: Int) -> Int {
  @starts[rank] + @rows[@starts[rank]..@starts[rank + 1]].partition_point(row => row < later)
}

// Replaces each node in turn by springs among its neighbors, and turns its strengths into shares.
//
// A pivot is the sum of the node's remaining springs. The usual Cholesky update gets the same
// number by subtraction, which would cancel away the weak springs that hold a very stiff zone in
// place.
fn Network.eliminate(edit self, take anchors: List<F64>) -> Bool {
  var strengths = List.filled(@nodes.size, 0.0)

  // For each rank, the earlier columns whose next entry is in its row, with that entry.
  var waiting = List.filled(@nodes.size, List<(Int, Int)>())
  for rank in 0..@nodes.size {
    (start, end) = (@starts[rank], @starts[rank + 1])
    for at in start..end { strengths[@rows[at]] = @shares[at] }
    for (earlier, at) in replace(edit waiting[rank], []) {
      (next, last) = (at + 1, @starts[earlier + 1])
      anchors[rank] += @shares[at] * anchors[earlier]
      strength = @shares[at] * @pivots[earlier]
      add_shares(edit strengths, @rows[next..last], @shares[next..last], strength)
      if next < last { waiting[@rows[next]].push((earlier, next)) }
    }

    var pivot = anchors[rank]
    for row in @rows[start..end] { pivot += strengths[row] }
    if not (pivot > 0.0 and pivot.is_finite()) { return false }
    @pivots.push(pivot)
    for at in start..end { @shares[at] = strengths[@rows[at]] / pivot }
    if start < end { waiting[@rows[start]].push((rank, start)) }
  }

  true
}

fn add_shares(edit strengths: [F64], rows: [u32], shares: [F64], strength: F64) {
  require rows.size == shares.size

  for at, row in rows { strengths[row] += shares[at] * strength }
}

// Moves each free node by as much as the springs let its force move it.
pub fn Network.displace(self, edit positions: [Point], forces: [Point]) {
  claim every node in 0..positions.size {
    @moves(node) or identical(positions[node], (old positions)[node])
  }

  // Each node passes its force on to later ones, and then they move in the opposite order.
  var values = @nodes.map(node => forces[node])
  for rank in 0..@nodes.size {
    force = values[rank]
    (rows, shares) = @column(rank)
    for at, row in rows { values[row] += force * shares[at] }
  }

  for rank in reverse 0..@nodes.size {
    var movement = values[rank] / @pivots[rank]
    (rows, shares) = @column(rank)
    for at, row in rows { movement += values[row] * shares[at] }
    values[rank] = movement
    positions[@nodes[rank]] += movement
  }
}

fn Network.column(self, rank: Int) -> ([u32], [F64]) {
  (start, end) = (@starts[rank], @starts[rank + 1])
  (@rows[start..end], @shares[start..end])
}

pub spec fn Network.moves(self, node: Int) -> Bool { @nodes.has(node) }
