// Dragging on the floor. Nothing changes until the drop, so a canceled drag has nothing to undo.
import browser
import page
import extra/sortable/dragging
import ../changes { Change }
import ../changing
import ../cluster { Part, PartId }
import ../model
import ./change_report { Cost }

var held_id: PartId? = none
pub var target: PartId? = none

pub live held: Part? = model.equipment.parts.first_where(part => part.id == @held_id)

pub live drag = dragging.drag<PartId>(
  on.lift: @held_id = value,
  on.follow: aim(),
  on.drop: drop(),
  on.cancel: let_go(),
)

fn aim() {
  part = @held else return
  @target =
    model.equipment.parts.first_where(it => can_receive(it, part) and is_under_pointer(it.id))?.id
}

pub fn can_receive(branch: Part, part: Part) -> Bool {
  branch.level == part.level.above and branch.id != part.parent
}

fn is_under_pointer(id: PartId) -> Bool {
  box = page.rect("#part-{id}") else return false
  0.0 <= @drag.pointer.x - box.x <= box.width and 0.0 <= @drag.pointer.y - box.y <= box.height
}

fn drop() {
  if @held is some(part) and @target is some(parent) { changing.move_part(part, parent) }
  let_go()
}

fn let_go() { (@held_id, @target) = (none, none) }

task cancel_on_escape {
  run while @held_id is not none

  await Window.wait_for_key("Escape")
  @drag.stop()
  let_go()
}

// The page can scroll under a pointer that's still, which changes what it's over.
task scroll_while_held {
  run while @held_id is not none

  var last_frame = await Window.next_frame()
  loop {
    now = await Window.next_frame()
    @drag.scroll_near_edges(browser.document.body, now - last_frame)
    last_frame = now
    aim()
  }
}

fn preview() -> Change? { changing.preview(try @held_id, try @target) }

// A card that follows the pointer, and says what a drop there would cost.
pub view Carried(part: Part) {
  live proposed = preview()

  <div class="carried findings" style.--x="{@drag.pointer.x}px" style.--y="{@drag.pointer.y}px">
    if @proposed is some(change) {
      <Cost change={change}/>
    } else {
      <p>
        "Drop " <b>{model.name_of(part.id)}</b> " on another {part.level.above?.name else "place"}."
      </p>
    }
  </div>
}
