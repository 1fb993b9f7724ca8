// Clusters to start from, each of which shows something different.
import ./cluster { Cluster, Level, PartId }
import ./plan { Plan }
import ./policy { Policy }

pub table Example | title: Str {
  lopsided        | "One big new rack"
  three_sites     | "Two sites and a closet"
  no_spare        | "Three racks, no spare"
  even            | "Five even racks"
  empty           | "Start from nothing"
}

pub fn Example.plan(self) -> Plan {
  var built = Cluster()
  wanted = match self {
    :lopsided => {
      add_site(edit built, "Oslo", [[16, 16, 12, 12], [4, 4, 4]])
      add_site(edit built, "Bergen", [[8, 4, 4], [4, 2]])
      Policy { item_count: 48 }
    }
    :three_sites => {
      add_site(edit built, "Dublin", [[12, 12], [12, 8]])
      add_site(edit built, "Lyon", [[8, 8], [8, 8]])
      add_site(edit built, "Office", [[8, 4]])
      Policy { level: :site, item_count: 60 }
    }
    :no_spare => {
      add_site(edit built, "Reno", [[8, 8, 8], [8, 8, 8], [8, 8, 8]])
      Policy { item_count: 72 }
    }
    :even => {
      add_site(edit built, "Osaka", [[8, 4], [8, 4], [8, 4], [8, 4], [8, 4]])
      Policy { copies: 2, item_count: 90 }
    }
    :empty => Policy { item_count: 20 }
  }

  Plan { equipment: built, policy: wanted }
}

// Each rack is a list of machines, and each machine has four drives of that many terabytes.
fn add_site(edit built: Cluster, name: Str, racks: [List<Int>]) {
  site = add(edit built, none, :site)
  built.rename(site, name)
  for machines in racks {
    rack = add(edit built, site, :rack)
    for terabytes in machines {
      machine = add(edit built, rack, :machine)
      for _ in 0..4 {
        drive = add(edit built, machine, :drive)
        built.resize(drive, terabytes * 1000)
      }
    }
  }
}

fn add(edit built: Cluster, parent: PartId?, level: Level) -> PartId {
  name = built.unused_name(parent, level)
  built.add(parent, level, name) else panic("an example is nested wrongly")
}
