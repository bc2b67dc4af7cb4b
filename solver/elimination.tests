fn graph_of(count: Size, edges: [(Int, Int)]) -> List<List<Int>> {
  var neighbors = List.filled(count, List<Int>())
  for (a, b) in edges {
    if a == b { continue }
    _ = neighbors[a].push_unique(b)
    _ = neighbors[b].push_unique(a)
  }

  neighbors
}

// The columns that an order gives, found by really joining each pivot's neighbors.
fn plain_columns(neighbors: [List<Int>], order: [Int]) -> List<List<Int>> {
  var sets = neighbors.map(list => Set.of(list))
  for pivot in order {
    members = sets[pivot].keys()
    for node in members {
      sets[node].extend(members.filter(other => other != node))
      _ = sets[node].swap_remove(pivot)
    }
  }

  sets.map(set => set.keys().sorted())
}

fn expect_sound_plan(neighbors: List<List<Int>>) {
  planned = plan(neighbors)
  expect planned.order.sorted() == List.filled_by(neighbors.size, node => node)
  expect planned.columns.map(column => column.sorted()) == plain_columns(neighbors, planned.order)
}

fn fill(neighbors: List<List<Int>>) -> Int { plan(neighbors).columns.sum(column => column.size) }

fn grid(side: Size) -> List<List<Int>> {
  var edges = List<(Int, Int)>()
  for node in 0..side * (side - 1) {
    edges.push((node, node + side))
    if node % side > 0 { edges.extend([(node, node - 1), (node - 1, node + side)]) }
  }

  graph_of(side * side, edges)
}

type Node = Int where 0 <= it < 16

test "each node is eliminated once, with the neighbors that it has then" (edges: [(Node, Node)]) {
  expect_sound_plan(graph_of(16, edges.map(((a, b)) => (Int(a), Int(b)))))
}

test "the plan is sound for a grid, and for no nodes at all" {
  expect_sound_plan(grid(each(0, 1, 12)))
}

test "a grid fills in far less than it would row by row" {
  expect fill(grid(60)) < 60 * 60 * 60 / 2
}

test "the hubs of a double fan come last" {
  var edges = List<(Int, Int)>()
  for node in 2..299 { edges.extend([(node, node + 1), (node, 0), (node, 1)]) }
  fan = graph_of(300, edges)
  expect_sound_plan(fan)
  expect plan(fan).order[298..] == [0, 1]
  expect fill(fan) < 3 * 300
}
