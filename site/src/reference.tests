// A slow model of placing, which shares no code with the real one. It's the textbook search for the
// cheapest flow through a network, in which each copy runs from its item through a group and a zone
// to a drive.
import ./cluster { Level, PartId }
import ./drives { Drive }
import ./policy { Policy }

// How many copies each item gets, and how many of all the copies are where they were.
pub data Best { counts: List<Int>, stayed: Int }

// `worths` has a positive number for each copy that each item wants. The best arrangement is worth
// the most, and of those that tie, leaves the most copies on their drives in `earlier`.
pub fn best(all: [Drive], wanted: Policy, earlier: [List<PartId>], worths: [List<Int>]) -> Best {
  most_valuable(all, wanted, earlier, worths.map(item => item.map(worth => 1_000_000 * worth)), 1)
}

// Each copy that's on one of its drives in `earlier` is worth `staying` more.
fn most_valuable(
  all: [Drive],
  wanted: Policy,
  earlier: [List<PartId>],
  worths: [List<Int>],
  staying: Int,
) -> Best {
  var network = Network {}
  (source, sink) = (network.node(), network.node())
  var drive_nodes = List<Size>(), item_nodes = List<Size>()
  for drive in all {
    node = network.node()
    drive_nodes.push(node)
    network.join(node, sink, drive.gb / wanted.item_gb, 0)
  }

  for item, copies in worths {
    node = network.node()
    item_nodes.push(node)
    for worth in copies { network.join(source, node, 1, -worth) }
    for members in groups_in(all, wanted) {
      group = network.node()
      network.join(node, group, most_in_a_group(wanted), 0)
      for zone in Set.of(members.map(drive => drive.zone(wanted.level))) {
        gate = network.node()
        network.join(group, gate, 1, 0)
        for at, drive in all {
          if drive.zone(wanted.level) != zone { continue }
          network.join(gate, drive_nodes[at], 1, -staying * Int(earlier[item].has(drive.id)))
        }
      }
    }
  }

  while network.send_one(source, sink) {}

  used = network.pipes.filter(pipe => pipe.cost < 0 and pipe.room == 0)
  Best {
    counts: item_nodes.map(node => Int(used.count(pipe => pipe.to == node))),
    stayed: used.count(pipe => pipe.cost == -staying),
  }
}

// The model applies a cap even if it allows all the copies. One below the zones binds nothing.
pub fn groups_in(all: [Drive], wanted: Policy) -> List<List<Drive>> {
  cap = wanted.cap else return [all.list()]
  all.group_by(drive => drive.zone(Level.all[min(Int(cap.level), Int(wanted.level))])).values()
}

pub fn most_in_a_group(wanted: Policy) -> Int { Int(wanted.cap?.copies else 5) }

// How much of the copies of that much data can be stored.
pub fn room_for(all: [Drive], wanted: Policy, amount: Int) -> Int {
  groups_in(all, wanted).sum(members => {
    zones = members.group_by(drive => drive.zone(wanted.level)).values()
    in_zones = zones.sum(zone => min(amount, zone.sum(drive => drive.gb)))
    min(in_zones, most_in_a_group(wanted) * amount)
  })
}

pub fn usable(all: [Drive], wanted: Policy) -> Int {
  var amount = 0
  while room_for(all, wanted, amount + 1) >= wanted.copies * (amount + 1) { amount += 1 }
  amount
}

// In a fresh spread, an earlier item's copy outweighs a later one's.
pub fn best_spread(all: [Drive], wanted: Policy) -> Best {
  count = wanted.item_count
  worths = List.filled_by(count, item => List.filled(wanted.copies, Int(count - item)))
  best(all, wanted, List.filled(count, List<PartId>()), worths)
}

// How well a move meets its four aims, in their order. Any outcome with the best score will do.
pub data Score { healthy_lost: Int, no_room: Int, placed: Int, left_their_drives: Int }

pub fn best_score(all: [Drive], wanted: Policy, earlier: [List<PartId>]) -> Score {
  worths = earlier.map(held => {
    healthy = healthy_count(all, wanted, held)
    List.filled_by(wanted.copies, n => if n < healthy {
      10_000
    } else if n < held.size {
      100
    } else {
      1
    })
  })

  score(all, wanted, earlier, best(all, wanted, earlier, worths))
}

pub fn score_of(
  all: [Drive],
  wanted: Policy,
  earlier: [List<PartId>],
  later: [List<PartId>],
) -> Score {
  score(all, wanted, earlier, outcome_of(earlier, later))
}

fn outcome_of(earlier: [List<PartId>], later: [List<PartId>]) -> Best {
  stayed = List.filled_by(earlier.size, item => earlier[item].count(id => later[item].has(id)))
  Best { counts: later.map(held => Int(held.size)), stayed: stayed.sum() }
}

fn score(all: [Drive], wanted: Policy, earlier: [List<PartId>], outcome: Best) -> Score {
  var healthy_lost = 0, no_room = 0
  for item, held in earlier {
    healthy_lost += max(0, healthy_count(all, wanted, held) - outcome.counts[item])
    no_room += max(0, held.size - outcome.counts[item])
  }

  left_their_drives = earlier.sum(held => held.size) - outcome.stayed
  Score { healthy_lost, no_room, placed: outcome.counts.sum(), left_their_drives }
}

// How well a change of size meets its aims. `keeping` counts the items that still have one of as
// many copies as they had, then two, and so on. The first of those comes ahead of the fewest moves.
pub data Refit { placed: Int, left_their_drives: Int, keeping: List<Int> }

pub fn best_refit(all: [Drive], wanted: Policy, earlier: [List<PartId>]) -> Refit {
  worths = earlier.map(held => {
    List.filled_by(
      wanted.copies,
      n => 1_000_000_000 + if n >= held.size { 0 } else if n == 0 { 10_000_000 } else { 10 - n },
    )
  })

  refit_score(earlier, most_valuable(all, wanted, earlier, worths, 100_000))
}

pub fn refit_of(earlier: [List<PartId>], later: [List<PartId>]) -> Refit {
  refit_score(earlier, outcome_of(earlier, later))
}

fn refit_score(earlier: [List<PartId>], outcome: Best) -> Refit {
  kept = List.filled_by(earlier.size, item => min(earlier[item].size, outcome.counts[item]))
  Refit {
    placed: outcome.counts.sum(),
    left_their_drives: earlier.sum(held => held.size) - outcome.stayed,
    keeping: List.filled_by(5, n => Int(kept.count(count => count > n))),
  }
}

// Of the copies that share a zone, all but one clash, and so do a group's beyond the cap.
pub fn healthy_count(all: [Drive], wanted: Policy, held: [PartId]) -> Int {
  groups_in(all.filter(drive => held.has(drive.id)), wanted).sum(members => {
    min(Set.of(members.map(drive => drive.zone(wanted.level))).size, most_in_a_group(wanted))
  })
}

data Pipe { from: Size, to: Size, room: Int, cost: Int }

// The pipes come in pairs, of which the second undoes the first.
type Network { node_count: Size = 0, pipes: List<Pipe> = [] }

fn Network.node(edit self) -> Size {
  @node_count += 1
  @node_count - 1
}

fn Network.join(edit self, from: Size, to: Size, room: Int, cost: Int) {
  @pipes.push(Pipe { from, to, room, cost })
  @pipes.push(Pipe { from: to, to: from, room: 0, cost: -cost })
}

// Sends one copy along the cheapest path, which is found as by Bellman and Ford.
fn Network.send_one(edit self, source: Size, sink: Size) -> Bool {
  unreached = Int.max_value()
  var costs = List.filled(@node_count, unreached), came_by = List.filled(@node_count, Size(0))
  costs[source] = 0
  var is_settled = false
  while not is_settled {
    is_settled = true
    for at, pipe in @pipes {
      if pipe.room == 0 or costs[pipe.from] == unreached { continue }
      cost = costs[pipe.from] + pipe.cost
      if cost < costs[pipe.to] {
        (costs[pipe.to], came_by[pipe.to], is_settled) = (cost, at, false)
      }
    }
  }

  if costs[sink] == unreached { return false }

  var node = sink
  while node != source {
    @pipes[came_by[node]].room -= 1
    @pipes[came_by[node] ^ 1].room += 1
    node = @pipes[came_by[node]].from
  }

  true
}
