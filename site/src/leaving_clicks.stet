// A click that leaves a field. A browser leaves it as the button goes down, and the entry may then
// move the control from under the pointer. So the field keeps the focus until the click is whole.
import browser
import ./desk
import ./typing

pub fn follow(page: HTMLElement) {
  page.on_mousedown(event => if clicked_control(event) is not none { event.prevent_default() })
  page.on_click(enter_first, capture: true)
}

// This runs before the control's own handlers.
fn enter_first(event: Event) {
  control = clicked_control(event) else return
  seen = desk.outside_changes
  typing.enter()
  control.focus(focus_visible: false, prevent_scroll: true)

  // The entry has brought another tab's sheet to light, and the click wasn't meant for that.
  if desk.outside_changes != seen {
    event.prevent_default()
    event.stop_propagation()
  }
}

// It's none if nothing is being typed, and for a control that acts as soon as it's pressed.
fn clicked_control(event: Event) -> HTMLElement? {
  if not typing.is_waiting { return none }
  control = try event.target?.as<Element>()?.closest("button, label, input, select")
  if control.matches(`select, input:not([type="checkbox"])`) { return none }
  control.as<HTMLElement>()
}
