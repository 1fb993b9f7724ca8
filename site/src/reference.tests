// A slow model of placing, which shares no code with the real one. It's the textbook search for the
// cheapest flow through a network, in which each copy runs from its item through a zone to a drive.
import ./cluster { PartId }
import ./drives { Drive }
import ./policy { Policy }

// How many copies each item gets, and how many of all the copies are where they were.
pub data Best { counts: List<Int>, stayed: Int }

// `worths` has a positive number for each copy that each item wants. The best arrangement is worth
// the most, and of those that tie, leaves the most copies on their drives in `earlier`.
pub fn best(all: [Drive], wanted: Policy, earlier: [List<PartId>], worths: [List<Int>]) -> Best {
  var network = Network {}
  (source, sink) = (network.node(), network.node())
  var drive_nodes = List<Size>(), item_nodes = List<Size>()
  for drive in all {
    node = network.node()
    drive_nodes.push(node)
    network.join(node, sink, drive.gb / wanted.item_gb, 0)
  }

  for item, copies in worths {
    node = network.node()
    item_nodes.push(node)
    for worth in copies { network.join(source, node, 1, -1_000_000 * worth) }
    for zone in Set.of(all.map(drive => drive.zone(wanted.level))) {
      gate = network.node()
      network.join(node, gate, 1, 0)
      for at, drive in all {
        if drive.zone(wanted.level) != zone { continue }
        network.join(gate, drive_nodes[at], 1, -Int(earlier[item].has(drive.id)))
      }
    }
  }

  while network.send_one(source, sink) {}

  used = network.pipes.filter(pipe => pipe.cost < 0 and pipe.room == 0)
  Best {
    counts: item_nodes.map(node => Int(used.count(pipe => pipe.to == node))),
    stayed: used.count(pipe => pipe.cost == -1),
  }
}

// An item's last copy outweighs all else, and after that an earlier item's outweighs a later one's.
pub fn best_in_order(all: [Drive], wanted: Policy, earlier: [List<PartId>]) -> Best {
  count = wanted.item_count
  var worths = List.filled_by(count, item => List.filled(wanted.copies, Int(count - item)))
  for item, held in earlier {
    if not held.is_empty() { worths[item][0] = 1000 * count }
  }

  best(all, wanted, earlier, worths)
}

data Pipe { from: Size, to: Size, room: Int, cost: Int }

// The pipes come in pairs, of which the second undoes the first.
type Network { node_count: Size = 0, pipes: List<Pipe> = [] }

fn Network.node(edit self) -> Size {
  @node_count += 1
  @node_count - 1
}

fn Network.join(edit self, from: Size, to: Size, room: Int, cost: Int) {
  @pipes.push(Pipe { from, to, room, cost })
  @pipes.push(Pipe { from: to, to: from, room: 0, cost: -cost })
}

// Sends one copy along the cheapest path, which is found as by Bellman and Ford.
fn Network.send_one(edit self, source: Size, sink: Size) -> Bool {
  unreached = Int.max_value()
  var costs = List.filled(@node_count, unreached), came_by = List.filled(@node_count, Size(0))
  costs[source] = 0
  var is_settled = false
  while not is_settled {
    is_settled = true
    for at, pipe in @pipes {
      if pipe.room == 0 or costs[pipe.from] == unreached { continue }
      cost = costs[pipe.from] + pipe.cost
      if cost < costs[pipe.to] {
        (costs[pipe.to], came_by[pipe.to], is_settled) = (cost, at, false)
      }
    }
  }

  if costs[sink] == unreached { return false }

  var node = sink
  while node != source {
    @pipes[came_by[node]].room -= 1
    @pipes[came_by[node] ^ 1].room += 1
    node = @pipes[came_by[node]].from
  }

  true
}
