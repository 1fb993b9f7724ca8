// Looks for one machine whose move would free some stranded space.
import ./cluster { PartId }
import ./drives { Drive }
import ./policy { Policy }
import ./space { measure }

pub data Advice { machine: PartId, rack: PartId, gain: Int }

// Tries each machine of the largest zone in the smallest, and returns the one that gains most.
pub fn best_move(all: [Drive], wanted: Policy) -> Advice? {
  if wanted.level is :machine | :drive { return none }

  now = measure(all, wanted)
  by_size = now.zones.keys().sorted_by(zone => now.zones[zone])
  (smallest, largest) = (try by_size.first(), try by_size.last())
  neighbor = try all.first_where(drive => drive.is_under(smallest))
  (site, rack) = (neighbor.site, neighbor.rack)

  var best: Advice? = none
  for machine in Set.of(all.filter(it => it.is_under(largest)).map(it => it.machine)) {
    moved = all.map(it => if it.machine == machine { Drive { ..it, rack, site } } else { it })
    gain = Int(measure(moved, wanted).usable) - now.usable
    if gain > (best?.gain else 0) { best = Advice { machine, rack, gain } }
  }

  best
}
