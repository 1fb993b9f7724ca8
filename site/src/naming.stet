// What a part is called away from its place, where others of its level may have the same name.
import ./cluster { Cluster, Level, Part, PartId }

// Each part's name, with its parents' in front as far up as it takes. A drive's always goes at
// least as far up as `drives_from`.
pub fn distinct_names(equipment: Cluster, drives_from: Level) -> Map<PartId, Text> {
  claim are_told_apart(result, equipment.parts, part => part.level)

  by_id = Map.of(equipment.parts, part => (part.id, part))
  paths = Map.of(equipment.parts, part => (part.id, path_in(by_id, part)))
  homes = homes_of_endings(paths)
  numbered = number_namesakes(equipment.parts, part => part.parent)

  labeled = equipment.parts.map(part => {
    path = paths[part.id]
    var top = usual_top(part, drives_from)
    while homes[(part.level, ending(path, top))].size > 1 { top -= 1 }
    Part { ..part, name: path[top..].map(branch => numbered[branch.id]).join(" / ") }
  })

  // A name that's made up here, such as "Oslo / Rack 1", gives way to one that someone typed.
  usual = Map.of(equipment.parts, part => {
    (part.id, ending(paths[part.id], usual_top(part, drives_from)).join(" / "))
  })

  spec unsorted = labeled
  in_turn = labeled.sorted_by(part => part.name != usual[part.id])
  prove every at, part in equipment.parts {
    (unsorted[at].id, unsorted[at].level) == (part.id, part.level) and in_turn.has(unsorted[at])
  }

  prove unsorted.all_distinct(part => part.id)
  prove in_turn.all_distinct(part => part.id)
  number_namesakes(in_turn, part => part.level)
}

// Each part has a name, and no other in its group has the same.
spec fn are_told_apart<G: Equal>(
  names: Map<PartId, Text>,
  parts: [Part],
  group: fn(Part) -> G,
) -> Bool {
  every a in parts {
    names.has(a.id) and every b in parts {
      a.id == b.id or group(a) != group(b) or names.get(a.id) != names.get(b.id)
    }
  }
}

// Where in its path a part's name begins, if it has no namesake.
fn usual_top(part: Part, drives_from: Level) -> Int {
  Int(if part.level == :drive { drives_from } else { part.level })
}

fn ending(path: [Part], top: Int) -> List<Text> { path[top..].map(branch => branch.name) }

// The different parents that each ending of a path, such as "Rack 1 / node-01", is found in.
fn homes_of_endings(paths: Map<PartId, List<Part>>) -> Map<(Level, List<Text>), Set<PartId?>> {
  var homes = Map<(Level, List<Text>), Set<PartId?>>()
  for _, path in paths {
    level = path[path.size - 1].level
    for top, branch in path {
      homes.get_or_insert((level, ending(path, top)), Set()).add(branch.parent)
    }
  }

  homes
}

// `Cluster.path_to` searches the outline at each step, which is slow to do for every part.
fn path_in(by_id: Map<PartId, Part>, part: Part) -> List<Part> {
  parent = part.parent else return [part]
  path_in(by_id, by_id[parent]) + [part]
}

// The first in a group to have a name keeps it. Each later one gets the next number that's free.
fn number_namesakes<G: Key + Copy + Owned>(
  parts: [Part],
  group: fn(Part) -> G,
) -> Map<PartId, Text> {
  claim if parts.all_distinct(part => part.id) { are_told_apart(result, parts, group) }

  stored = Set.of(parts.map(part => (group(part), part.name)))
  var given = Set<(G, Text)>(), numbers = Map<(G, Text), Int>(), names = Map<PartId, Text>()
  for done, part in parts {
    invariant if parts.all_distinct(it => it.id) {
      are_told_apart(names, parts[..done], group)
        and every it in parts[..done] { given.has((group(it), names[it.id])) }
    }

    var name = part.name
    edit number = numbers.get_or_insert((group(part), part.name), 1)
    while given.has((group(part), name))
        or (name != part.name and stored.has((group(part), name))) {
      number += 1
      name = "{part.name} ({number})"
    }

    given.add((group(part), name))
    names[part.id] = name
  }

  names
}
