// The ids of the parts that tests use in the first example, "One big new rack". Oslo has Racks 1
// and 2, and Bergen has Racks 3 and 4. Those have node-01 to 04, 05 to 07, 08 to 10, and 11 and 12.
import ./cluster { PartId }
import ./examples { Example }
import ./naming

pub const oslo = id_of("Oslo")
pub const bergen = id_of("Bergen")
pub const rack_1 = id_of("Rack 1")
pub const rack_2 = id_of("Rack 2")
pub const rack_3 = id_of("Rack 3")
pub const rack_4 = id_of("Rack 4")

pub const node_01 = id_of("node-01")
pub const node_02 = id_of("node-02")
pub const node_04 = id_of("node-04")
pub const node_05 = id_of("node-05")
pub const node_11 = id_of("node-11")
pub const node_12 = id_of("node-12")

pub const node_01_drive_1 = id_of("node-01 / Drive 1")
pub const node_01_drive_2 = id_of("node-01 / Drive 2")
pub const node_01_drive_4 = id_of("node-01 / Drive 4")
pub const node_02_drive_1 = id_of("node-02 / Drive 1")
pub const node_03_drive_1 = id_of("node-03 / Drive 1")
pub const node_05_drive_1 = id_of("node-05 / Drive 1")
pub const node_08_drive_1 = id_of("node-08 / Drive 1")
pub const node_11_drive_1 = id_of("node-11 / Drive 1")

fn id_of(name: Str) -> PartId {
  names = naming.distinct_names(Example.lopsided.plan().equipment, :machine)
  names.keys().first_where(id => names[id] == name) else panic("the example has no such part")
}
