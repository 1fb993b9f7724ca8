// The equipment: sites hold racks, which hold machines, which hold drives.
import json { Json }

pub table Level | title: Str | plural: Str | above: Level? | below: Level? {
  site          | "Site"     | "sites"     | none          | :rack
  rack          | "Rack"     | "racks"     | :site         | :machine
  machine       | "Machine"  | "machines"  | :rack         | :drive
  drive         | "Drive"    | "drives"    | :machine      | none
}

pub Level is Json

// The page draws every part, and would be too slow to use with many more.
pub const max_parts = 1500

// A petabyte is far more than any drive holds, and keeps every total well inside an Int.
pub const max_drive_gb = 1_000_000

pub type Gigabytes = Int where 0 <= it <= max_drive_gb
pub type PartId = Int where 0 <= it <= 1 << 40

// Only a drive's `gb` counts. A part that `is_off` takes all that's in it down too.
pub data Part {
  key id: PartId,
  parent: PartId?,
  level: Level,
  name: Text,
  gb: Gigabytes = 0,
  is_off: Bool = false,
}

pub Part is Json

// Parts that share a parent are shown in the order that they have in the list.
pub type Cluster { pub readonly parts: List<Part> }
  claim @parts.size <= max_parts
  // allow(slow-guard): the claim above is tested first, and keeps the list short.
  claim every later in 0..@parts.size {
    every earlier in 0..later { @parts[earlier].id != @parts[later].id }
  }
  // allow(slow-guard): as above.
  claim every part in @parts { is_at_home(part.level, part.parent, @parts) }

pub Cluster is Json

// A site has no parent, and any other part is in one of the level just above its own.
fn is_at_home(level: Level, parent: PartId?, parts: [Part]) -> Bool {
  id = parent else return level == :site
  parts.any(other => other.id == id and level.above == other.level)
}

pub fn Cluster.new() -> Cluster { Cluster { parts: [] } }

pub fn Cluster.get(self, id: PartId) -> Part? { @parts.first_where(part => part.id == id) }

pub fn Cluster.children(self, parent: PartId?) -> List<Part> {
  @parts.filter(part => part.parent == parent)
}

// All the parts of one level, in the outline's order.
pub fn Cluster.at_level(self, level: Level) -> List<Part> {
  above = level.above else return @children(none)
  @at_level(above).flat_map(parent => @children(parent.id))
}

// The part's site comes first, and the part itself last.
pub fn Cluster.path_to(self, id: PartId) -> List<Part> {
  part = @get(id) else return []
  parent = part.parent else return [part]
  @path_to(parent) + [part]
}

// Adds a part after the others in `parent`, and returns its id, or none if it doesn't belong there
// or the cluster is full.
pub fn Cluster.add(
  edit self,
  parent: PartId?,
  level: Level,
  name: Str,
  gb: Gigabytes = 0,
) -> PartId? {
  claim never panics
  claim (result is not none) == old (@parts.size < max_parts and is_at_home(level, parent, @parts))

  if @parts.size == max_parts or not is_at_home(level, parent, @parts) { return none }
  id = @unused_id()
  @parts.push(Part { id, parent, level, name, gb })
  id
}

// The one after the highest. A plan from a file may have the last id there is, so then it's a gap.
fn Cluster.unused_id(self) -> PartId {
  claim never panics
  claim every part in @parts { part.id != result }

  if PartId.of((@parts.max_by(part => part.id)?.id else 0) + 1) is some(next) { return next }

  ids = @parts.map(part => Int(part.id))
  for id in 0..max_parts + 1 {
    if not ids.has(id) { return id }
  }

  proof pigeonhole(range_list(0, max_parts + 1), id => id, ids)
  panic("there are more ids than parts")
}

pub fn Cluster.rename(edit self, id: PartId, name: Str) {
  if @position(id) is some(at) { @parts[at].name = name }
}

pub fn Cluster.resize(edit self, id: PartId, gb: Gigabytes) {
  if @position(id) is some(at) { @parts[at].gb = gb }
}

pub fn Cluster.set_off(edit self, id: PartId, is_off: Bool) {
  if @position(id) is some(at) { @parts[at].is_off = is_off }
}

// Removes a part, with all that's in it.
pub fn Cluster.remove(edit self, id: PartId) {
  for child in @children(id) { @remove(child.id) }
  if @parts.any(part => part.parent == id) { panic("a part outlived its parent") }
  @parts.retain(part => part.id != id)
}

// Moves a part into `parent`, ahead of `before` or else last. Returns false if it can't go there.
pub fn Cluster.move(edit self, id: PartId, parent: PartId?, before: PartId? = none) -> Bool {
  claim result == can_go(old self, id, parent)
  claim if result { is_moved(old self, self, id, parent) } else { identical(self, old self) }
  claim @parts.size == old @parts.size

  from = @position(id) else return false
  if not is_at_home(@parts[from].level, parent, @parts) { return false }
  @parts[from].parent = parent
  @put_before(from, before)
  true
}

pub spec fn can_go(equipment: Cluster, id: PartId, parent: PartId?) -> Bool {
  any part in equipment.parts {
    part.id == id and is_at_home(part.level, parent, equipment.parts)
  }
}

// The parts are the same but for their order, and that one of them has a new parent.
pub spec fn is_moved(before: Cluster, after: Cluster, id: PartId, parent: PartId?) -> Bool {
  is_permutation(after.parts, before.parts.map(part => if part.id == id {
    Part { ..part, parent }
  } else {
    part
  }))
}

fn Cluster.put_before(edit self, from: Size, before: PartId?) {
  require from < @parts.size

  part = @parts.remove(from)
  to = @parts.find_where(other => other.id == before) else @parts.size
  @parts.insert(to, part)
  proof order_is_no_matter(old @parts, @parts)
}

proof fn order_is_no_matter(parts: [Part], reordered: [Part]) {
  require every part in parts {
    reordered.has(part) and is_at_home(part.level, part.parent, parts)
  }

  require every part in reordered { parts.has(part) }
  claim every part in reordered { is_at_home(part.level, part.parent, reordered) }
}

fn Cluster.position(self, id: PartId) -> Size? { @parts.find_where(part => part.id == id) }

// Drives are numbered within their machine, and the rest across the whole cluster.
pub fn Cluster.unused_name(self, parent: PartId?, level: Level) -> Text {
  rivals = @parts.filter(part => level != :drive or part.parent == parent)
  taken = Set.of(rivals.map(part => part.name))
  var number = 1
  while taken.has(numbered_name(level, number)) { number += 1 }
  numbered_name(level, number)
}

fn numbered_name(level: Level, number: Int) -> Text {
  if level == :machine { "node-{number.zero_pad(2)}" } else { "{level.title} {number}" }
}
