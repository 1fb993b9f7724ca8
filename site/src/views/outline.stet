// The equipment as a tree, in which parts are picked, added and moved.
import icons { Icon }
import extra/tree_view
import extra/tree_view/movable
import extra/viewers/trees
import ../changing
import ../cluster { Level, Part, PartId }
import ../editing
import ../model
import ../space { size_under }
import ../words

pub view Outline() {
  live content = trees.from_records(model.equipment.parts, item_for, parent_row_id)
  live selected = editing.selected.map(part => row_id(part.level, part.id))
  live tree = tree_view.tree(
    @content,
    selected: @selected,
    selects_branches: true,
    on.select: editing.select(part_id(value)),
  )

  <section class="panel outline" aria-label="Outline">
    <header>
      <h2>"Outline"</h2>
      <button class="small" on.click={editing.add_inside(none)}>
        <Icon name={icons.plus}/>"Add site"
      </button>
    </header>
    if model.equipment.parts.is_empty() {
      <p class="hint">"Begin with a site, and then give it racks and machines."</p>
    } else {
      <movable.Movable tree={@tree} label="Equipment" class="tree" on.move={move_row(value)}>
        view text(row) { <RowText id={row.id}/> }
      </movable.Movable>
    }
  </section>
}

view RowText(id: Str) {
  part = part_for(id) else return
  stranded = model.room.stranded_by(part.id)

  <span class="line" class.off={model.equipment.path_to(part.id).any(it => it.is_off)}>
    <LevelIcon level={part.level}/>
    <span class="name">{part.name}</span>
    // This is always drawn, or a typed size could remove it during a press (pressing.stet).
    <span
      class={if stranded > 0 { "swatch paint-stranded" }}
      data-tip={if stranded > 0 { "{words.size(stranded)} stranded" }}
    ></span>
    <small>{words.size(size_under(model.all_drives, part.id))}</small>
  </span>
}

pub view LevelIcon(level: Level) {
  match level {
    :site => <Icon name={icons.map_pin}/>
    :rack => <Icon name={icons.server}/>
    :machine => <Icon name={icons.cpu}/>
    :drive => <Icon name={icons.hard_drive}/>
  }
}

// A machine that's dropped on another machine goes beside it, and likewise at the other levels.
fn move_row(move: movable.Move) {
  part = part_for(move.id) else return
  parent = part_for(move.parent else "")
  if parent is some(peer) and peer.level == part.level {
    changing.move_part(part, peer.parent, before: peer.id)
  } else {
    changing.move_part(part, parent?.id, before: part_id(move.before else ""))
  }
}

fn item_for(part: Part) -> trees.Item {
  trees.Item {
    id: row_id(part.level, part.id),
    label: part.name,
    is_branch: part.level != :drive,
    starts_open: part.level is :site | :rack,
  }
}

// The level is part of a row's id, so that a rack in a newly opened plan isn't left closed by a
// machine that had the same number in the last one.
fn row_id(level: Level, id: PartId) -> Text { "{level.name}-{id}" }

fn parent_row_id(part: Part) -> Text? { row_id(try part.level.above, try part.parent) }

fn part_id(row: Str) -> PartId? {
  (_, some(number)) = row.cut('-') else return none
  PartId.of(try number.to_int())
}

fn part_for(row: Str) -> Part? { model.equipment.get(try part_id(row)) }
