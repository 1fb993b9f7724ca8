// The document that's edited, saved and undone.
import json { Json }
import ./cluster { Cluster, PartId }
import ./drives { drives_of }
import ./policy { Policy }

// `pinned` has each item's drives after a move or a change of size, so that only the copies which
// were counted have moved. It's empty when the sample is to be spread afresh.
pub data Plan { equipment: Cluster, policy: Policy, pinned: List<List<PartId>> = [] }

pub Plan is Json

// A new name or a flipped switch leaves the copies where they are.
pub fn Plan.with_equipment(self, take equipment: Cluster) -> Plan {
  if drives_of(equipment) == drives_of(@equipment) { return Plan { ..self, equipment } }
  Plan { equipment, policy: @policy }
}

pub fn Plan.with_policy(self, wanted: Policy) -> Plan {
  if wanted == @policy { self } else { Plan { equipment: @equipment, policy: wanted } }
}
