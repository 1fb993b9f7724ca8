// A press that leaves a field enters what was typed there, which can change the page before the
// press ends. The click should still do what the control said when it was pressed.
import browser

// A press that began while `field` had the focus. `box` is where its `control` was then.
data Press {
  control: Element,
  box: DOMRect,
  was_disabled: Bool,
  field: HTMLElement,
  is_touch: Bool,
}

const text_fields = "input:not([type])"

var latest: Press? = none

task listen {
  document.on_pointerdown(event => begin(event), capture: true)
  document.on_pointermove(event => let_go_if_off(event), capture: true)
  document.on_click(event => finish(event), capture: true)

  // A finger's click ignores the capture, so the field keeps the focus until the click has come.
  document.on_mousedown(event => if @latest?.is_touch == true { event.prevent_default() })
}

fn begin(pointer: browser.PointerEvent) {
  @latest = press_of(pointer)
  if @latest is some(press) { press.control.set_pointer_capture(pointer.pointer_id) }
}

// A press on another field only moves the focus, and needs no click.
fn press_of(pointer: browser.PointerEvent) -> Press? {
  field = try document.active_element?.as<HTMLElement>()
  pressed = try pointer.target?.as<Element>()
  if not field.matches(text_fields) or pressed.matches(text_fields) or pressed.matches("select") {
    return none
  }

  control = pressed.closest("button, a") else pressed
  Press {
    control,
    box: control.get_bounding_client_rect(),
    was_disabled: control.matches(":disabled"),
    field,
    is_touch: pointer.pointer_type == "touch",
  }
}

// Sliding off a control cancels its click, as at other times.
fn let_go_if_off(pointer: browser.PointerEvent) {
  Press { control, box, .. } = @latest else return
  is_on = box.left <= pointer.client_x <= box.right and box.top <= pointer.client_y <= box.bottom
  if not is_on and control.has_pointer_capture(pointer.pointer_id) {
    control.release_pointer_capture(pointer.pointer_id)
  }
}

// A click by the keyboard counts no presses, and has nothing to do with the latest one.
fn finish(click: browser.PointerEvent) {
  press = @latest.take() else return
  if click.detail == 0 { return }
  press.field.blur()
  if press.was_disabled { click.stop_propagation() }
}
