// The one record of a press of the pointer, from when it goes down until its click.
//
// The page can change in that time, since a press that leaves a field enters what was typed there.
// The click should still do what the control said when it was pressed, so this file sends it to
// that control, wherever it has moved to. A new control needs nothing more, unless:
//
// - It's a text field. Put it in an `Entry` (views/entry), by which this file knows it.
// - What it does follows from the plan. `note` that at the press, and act on `clicked`, as
//   `Suggestion` does (views/summary).
// - It isn't a button or a link, and an entry could remove the element that's pressed. Keep that
//   element drawn, as `RowText` does (views/outline).
// - It may be pressed twice running, and its own click shifts the page. Use steadying.stet, as
//   `PowerSwitch` does (views/power).
//
// An entry should still shift little, so `CountField` (views/sample) gives its refusal in a toast.
import browser
import ./advice { Advice }

// How things stood when the pointer went down on `target`, which is before that enters any typing.
pub data Press { target: Element, top: F64, scrolled: F64, leaving: Leaving?, note: Note? = none }

// A press that takes the focus from a text `field`. `box` is where its `control` was then.
pub type Leaving {
  field: HTMLElement,
  control: Element,
  box: DOMRect,
  was_disabled: Bool,
  is_touch: Bool,
}

// What a control has to remember until its click.
pub type Note = advice(Advice) | inspector_height(F64)

// Only an `Entry` changes the plan when the focus leaves it.
const text_fields = "[data-entry] input"

var under_way: Press? = none

// The press that led to the click that's being handled. A click by the keyboard has none.
pub var clicked: Press? = none

// A control calls this in its `on.pointerdown`.
pub fn note(noted: Note) {
  if edit @under_way is some(press) { press.note = noted }
}

// These capture, so that they hear each event before any control does.
task listen {
  document.on_pointerdown(event => begin(event), capture: true)
  document.on_pointermove(event => let_go_if_off(event), capture: true)
  document.on_click(event => finish(event), capture: true)

  // A finger's click ignores the pointer's capture, so the field keeps the focus until it has come.
  document.on_mousedown(event => {
    if @under_way?.leaving?.is_touch == true { event.prevent_default() }
  })
}

fn begin(pointer: browser.PointerEvent) {
  @under_way = press_of(pointer)
  if @under_way?.leaving is some(it) { it.control.set_pointer_capture(pointer.pointer_id) }
}

fn press_of(pointer: browser.PointerEvent) -> Press? {
  target = try pointer.target?.as<Element>()
  Press {
    target,
    top: target.get_bounding_client_rect().top,
    scrolled: window.scroll_y,
    leaving: leaving_for(target, pointer),
  }
}

// A press on another field only moves the focus, and needs no click.
fn leaving_for(target: Element, pointer: browser.PointerEvent) -> Leaving? {
  field = try document.active_element?.as<HTMLElement>()
  if not field.matches(text_fields) or target.matches(text_fields) or target.matches("select") {
    return none
  }

  control = target.closest("button, a") else target
  Leaving {
    field,
    control,
    box: control.get_bounding_client_rect(),
    was_disabled: control.matches(":disabled"),
    is_touch: pointer.pointer_type == "touch",
  }
}

// Sliding off a control cancels its click, as at other times.
fn let_go_if_off(pointer: browser.PointerEvent) {
  Leaving { control, box, .. } = @under_way?.leaving else return
  is_on = box.left <= pointer.client_x <= box.right and box.top <= pointer.client_y <= box.bottom
  if not is_on and control.has_pointer_capture(pointer.pointer_id) {
    control.release_pointer_capture(pointer.pointer_id)
  }
}

// A click by the keyboard counts no presses, and has nothing to do with the latest one.
fn finish(click: browser.PointerEvent) {
  press = @under_way.take()
  @clicked = if click.detail == 0 { none } else { press }
  leaving = @clicked?.leaving else return
  leaving.field.blur()
  if leaving.was_disabled { click.stop_propagation() }
}
