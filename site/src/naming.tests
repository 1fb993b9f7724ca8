import ./small { Case }

// Each row is a machine's site, its rack and its own name. A site or a rack is new unless it's "".
fn machines_named(rows: [(Str, Str, Str)]) -> Cluster {
  var built = Cluster(), site: PartId? = none, rack: PartId? = none
  for (site_name, rack_name, name) in rows {
    if site_name != "" { site = built.add(none, :site, site_name) }
    if rack_name != "" { rack = built.add(site, :rack, rack_name) }
    _ = built.add(built.add(rack, :machine, name), :drive, "sda")
  }

  built
}

fn names_at(equipment: Cluster, level: Level) -> List<Text> {
  names = distinct_names(equipment, :machine)
  equipment.at_level(level).map(part => names[part.id])
}

test "parents' names go in front only as far up as it takes" {
  equipment = machines_named([
    ("Oslo", "A", "m"),
    ("", "", "n"),
    ("", "B", "m"),
    ("", "", "n"),
    ("Bergen", "A", "m"),
    ("", "", "o"),
  ])
  expect names_at(equipment, :machine)
    == ["Oslo / A / m", "A / n", "B / m", "B / n", "Bergen / A / m", "o"]
  expect names_at(equipment, :drive)[3..] == ["B / n / sda", "Bergen / A / m / sda", "o / sda"]
}

test "namesakes in one parent are numbered in the outline's order, and so are their parts' parents" {
  var equipment = machines_named([("Oslo", "A", "m"), ("", "A", "m"), ("", "A", "n")])
  expect names_at(equipment, :rack) == ["A", "A (2)", "A (3)"]
  expect names_at(equipment, :machine) == ["A / m", "A (2) / m", "n"]

  racks = equipment.at_level(:rack)
  expect equipment.move(racks[2].id, racks[2].parent, before: racks[0].id)
  expect names_at(equipment, :machine) == ["n", "A (2) / m", "A (3) / m"]
}

test "a name that looks made up is kept by the part that has it" {
  numbered = machines_named([("Oslo", "A", "m"), ("", "A", "n"), ("", "A (2)", "o")])
  expect names_at(numbered, :rack) == ["A", "A (3)", "A (2)"]
  prefixed = machines_named([("Oslo", "A", "m"), ("Bergen", "A", "n"), ("", "Oslo / A", "o")])
  expect names_at(prefixed, :rack) == ["Oslo / A (2)", "Bergen / A", "Oslo / A"]
}

const pool: List<Str> = ["a", "b", "c", "a (2)", "a (3)", "a / a", "b / a (2)", ""]

test "parts of one level read differently, and one with no namesake reads as it's stored" (
  case: Case,
  picks: [small.Pick],
  drives_from: Level,
) {
  var equipment = case.equipment()
  for at, part in copy equipment.parts {
    if at < picks.size { equipment.rename(part.id, pool[picks[at]]) }
  }

  names = distinct_names(equipment, drives_from)
  for level in Level.all {
    parts = equipment.at_level(level)
    expect Set.of(parts.map(part => names[part.id])).size == parts.size
    if level == :drive and drives_from != :drive { continue }
    for part in parts {
      if parts.count(it => it.name == part.name) == 1 { expect names[part.id] == part.name }
    }
  }
}
