// Chooses the order in which to eliminate the unknowns of a sparse symmetric system, so that its
// factor stays sparse.
//
// Eliminating a node joins all its neighbors to each other. The approximate minimum degree method
// always takes the node that seems to have the fewest. It doesn't add those edges, but keeps the
// set of neighbors as a clique, which is named after the eliminated node.

pub data Elimination {
  order: List<Int>,
  // For each node, its neighbors at the moment it's eliminated. That's its column of the factor.
  columns: List<List<Int>>,
}

// Each node's list has to name its neighbors once each, and they have to name it in turn.
pub fn plan(take neighbors: List<List<Int>>) -> Elimination {
  count = neighbors.size

  // Updating the hub of a fan once for each spoke would take quadratic time, so hubs wait until the
  // end, where they would have come anyway.
  is_hub = neighbors.map(list => list.size > 16 + 10 * count.isqrt())
  var queue = DegreeQueue { degrees: List.filled(count, none) }
  for node, list in neighbors {
    if not is_hub[node] { queue.put(node, list.size) }
  }

  var graph = CliqueGraph.new(neighbors, is_hub), order = List<Int>()
  while queue.pop() is some(pivot) {
    order.push(pivot)
    graph.eliminate(pivot, edit queue)
  }

  var columns = take graph.members
  hubs = List.filled_by(count, node => node).filter(node => is_hub[node])
  for at, hub in hubs {
    order.push(hub)
    columns[hub] = copy hubs[at + 1..]
  }

  Elimination { order, columns }
}

type CliqueGraph {
  is_hub: List<Bool>,
  // By node: the neighbors that no clique accounts for, and the cliques that it's in.
  neighbors: List<List<Int>>,
  cliques: List<List<Int>>,
  // By clique: its nodes, and whether a later clique has covered it.
  members: List<List<Int>>,
  is_covered: List<Bool>,
  // By clique: how many of its nodes aren't in the newest clique, if the two overlap.
  outside: List<Int>,
  // The last pivot to reach each node or clique. It saves clearing a set for each pivot.
  reached_by: List<Int>,
}

fn CliqueGraph.new(take neighbors: List<List<Int>>, is_hub: [Bool]) -> CliqueGraph {
  count = neighbors.size
  CliqueGraph {
    is_hub,
    neighbors,
    cliques: List.filled(count, List<Int>()),
    members: List.filled(count, List<Int>()),
    is_covered: List.filled(count, false),
    outside: List.filled(count, 0),
    reached_by: List.filled(count, -1),
  }
}

fn CliqueGraph.eliminate(edit self, pivot: Int, edit queue: DegreeQueue) {
  members = @gather_neighbors(pivot)
  @count_outside(pivot, members)
  for node in members {
    if @is_hub[node] { continue }
    @neighbors[node].retain(other => @reached_by[other] != pivot)
    @cliques[node].retain(clique => not @is_covered[clique])
    elsewhere = @neighbors[node].size + @cliques[node].sum(clique => @outside[clique])
    queue.put(node, members.size - 1 + elsewhere)
    @cliques[node].push(pivot)
  }

  @members[pivot] = members
}

// Returns all the pivot's neighbors, and retires the cliques that it was in.
fn CliqueGraph.gather_neighbors(edit self, pivot: Int) -> List<Int> {
  var found = replace(edit @neighbors[pivot], [])
  @reached_by[pivot] = pivot
  for node in found { @reached_by[node] = pivot }
  for clique in replace(edit @cliques[pivot], []) {
    if @is_covered[clique] { continue }
    @is_covered[clique] = true
    for node in @members[clique] {
      if @reached_by[node] != pivot { found.push(node) }
      @reached_by[node] = pivot
    }
  }

  found
}

fn CliqueGraph.count_outside(edit self, pivot: Int, members: [Int]) {
  for node in members {
    for clique in @cliques[node] {
      if @reached_by[clique] != pivot {
        @reached_by[clique] = pivot
        @outside[clique] = @members[clique].size
      }

      @outside[clique] -= 1
      if @outside[clique] == 0 { @is_covered[clique] = true }
    }
  }
}

// The nodes that are left, by degree. When a node's degree changes, its old entry stays in its
// bucket, and is skipped when it comes up.
type DegreeQueue { degrees: List<Int?>, buckets: List<List<Int>> = [], lowest: Int = 0 }

fn DegreeQueue.put(edit self, node: Int, degree: Int) {
  @degrees[node] = degree
  @buckets.grow_to(degree + 1, [])
  @buckets[degree].push(node)
  @lowest = min(@lowest, degree)
}

fn DegreeQueue.pop(edit self) -> Int? {
  while @lowest < @buckets.size {
    while @buckets[@lowest].pop() is some(node) {
      if @degrees[node] == @lowest {
        @degrees[node] = none
        return node
      }
    }

    @lowest += 1
  }

  none
}
