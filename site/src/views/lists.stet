// The lists behind the figures. Each appears only while it has rows.
import fields
import extra/data_table
import ../cluster { PartId }
import ../layout { Transfer }
import ../model
import ../words

data UnplacedRow { item: Int, missing: Int, reason: Text }
data LostRow { item: Int, drives: Text }
data MovedRow { item: Int, from: Text, to: Text, drive: PartId }

pub UnplacedRow is fields.Fields
pub LostRow is fields.Fields
pub MovedRow is fields.Fields

pub view UnplacedList() {
  live rows = model.unplaced.map(short => {
    UnplacedRow { item: short.item + 1, missing: short.missing, reason: why_unplaced(short.item) }
  })

  live columns = [
    data_table.column("item", "Item", width: 90),
    data_table.column("missing", "Copies missing", width: 160),
    data_table.column("reason", "Why", cell_class: "wrap"),
  ]
  live table = data_table.table(@rows, row => "{row.item}", @columns, is_paged: false)

  <section class="panel" id="unplaced">
    <h2>"Copies that can't be placed"</h2>
    <data_table.Table table={@table} label="Copies that can't be placed" style.max-height="20rem"/>
  </section>
}

fn why_unplaced(item: Size) -> Text {
  (copies, zone) = (model.placed.homes[item].size, model.wanted.level.name)
  if copies == 0 { return "No drive has room, so it isn't stored at all" }
  if model.wanted.cap is some(cap) and model.placed.is_barred_by_cap(item) {
    return "A {words.cap_rule(cap)}"
  }

  if copies == model.room.zones.size {
    "Every {zone} has a copy already"
  } else {
    "No other {zone} has room"
  }
}

pub view LostList() {
  live rows = lost_rows()
  live columns = [
    data_table.column("item", "Item", width: 90),
    data_table.column("drives", "Its copies were on", cell_class: "wrap"),
  ]
  live table = data_table.table(@rows, row => "{row.item}", @columns, is_paged: false)

  <section class="panel" id="lost">
    <h2>"Lost items"</h2>
    <data_table.Table table={@table} label="Lost items" style.max-height="20rem"/>
  </section>
}

fn lost_rows() -> List<LostRow> {
  var rows = List<LostRow>()
  for item, held in model.placed.home_ids() {
    if model.damage.fates[item] != :lost { continue }
    rows.push(LostRow { item: item + 1, drives: held.map(id => model.name_of(id)).join(", ") })
  }

  rows
}

pub view MovedList(transfers: [Transfer]) {
  live rows = transfers.map(it => {
    to = if it.to is some(id) { model.name_of(id) } else { "Nowhere: there's no room" }
    MovedRow { item: it.item + 1, from: model.name_of(it.from), to, drive: it.from }
  })

  live columns = [
    data_table.column("item", "Item", width: 90),
    data_table.column("from", "From", cell_class: "wrap"),
    data_table.column("to", "To", cell_class: "wrap"),
  ]
  live table = data_table.table(@rows, row => "{row.item} {row.drive}", @columns, is_paged: false)

  <section class="panel" id="moved">
    <h2>"Copies that had to move"</h2>
    <data_table.Table table={@table} label="Copies that had to move" style.max-height="20rem"/>
  </section>
}
