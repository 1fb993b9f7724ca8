import ./drives { Drive, drives_of }
import ./small { Case }

// The site is 1, its racks are 2 and 3, and the first rack has machine 4 with drive 5.
fn small_cluster() -> Cluster {
  var equipment = Cluster()
  _ = equipment.add(none, :site, "Oslo")
  _ = equipment.add(1, :rack, "A")
  _ = equipment.add(1, :rack, "B")
  _ = equipment.add(2, :machine, "a1")
  _ = equipment.add(4, :drive, "sda", gb: 8000)
  equipment
}

test "a part only goes in one of the level above" {
  var equipment = small_cluster()
  expect equipment.add(2, :drive, "loose") is none
  expect equipment.add(none, :rack, "outside") is none
  expect equipment.add(99, :rack, "nowhere") is none
  expect not equipment.move(4, 1) and not equipment.move(2, 4) and not equipment.move(4, none)
  expect equipment == small_cluster()
}

test "a machine takes its drives along" {
  var equipment = small_cluster()
  expect equipment.move(4, 3)
  expect drives_of(equipment) == [Drive { id: 5, machine: 4, rack: 3, site: 1, gb: 8000 }]
  expect equipment.path_to(5).map(part => part.name) == ["Oslo", "B", "a1", "sda"]
}

test "a rack can go ahead of another" {
  var equipment = small_cluster()
  expect equipment.move(3, 1, before: 2)
  expect equipment.at_level(:rack).map(rack => rack.name) == ["B", "A"]
}

test "removing a rack removes all that's in it" {
  var equipment = small_cluster()
  equipment.remove(2)
  expect equipment.parts.map(part => part.name) == ["Oslo", "B"]
}

test "removing any part keeps every part that isn't in it" (case: Case, pick: u8) {
  before = case.equipment()
  id = before.parts[pick % before.parts.size].id
  var after = copy before
  after.remove(id)
  expect after.parts == before.parts.filter(part => before.path_to(part.id).all(it => it.id != id))
}

test "saved equipment that isn't nested properly is refused" {
  text = json.encode(small_cluster())
  expect json.try_decode<Cluster>(text) == small_cluster()
  expect json.try_decode<Cluster>(text.replace(`"parent":4`, `"parent":2`)) is none
  expect json.try_decode<Cluster>(text.replace(`"id":3`, `"id":2`)) is none
}
