// A field's entry counts as soon as it loses the focus, and the cards then grow and shrink. If that
// happened as a button was pressed, the button could move away before the click. So a field keeps
// the focus until the button is let go.
import browser

pub fn hold_focus(event: PointerEvent) {
  if button_pressed_from_field(event) is not none { event.prevent_default() }
}

pub fn pass_focus(event: PointerEvent) {
  if button_pressed_from_field(event) is some(button) { button.focus(focus_visible: false) }
}

// Has the field that's in use take its entry, or refuse it.
pub fn leave_field() {
  field = document.active_element?.as<HTMLInputElement>() else return
  field.blur()
  await next_draw()
}

fn button_pressed_from_field(event: PointerEvent) -> HTMLElement? {
  if document.active_element?.as<HTMLInputElement>() is none { return none }
  target = try browser.event_of(event.handle)?.target?.as<Element>()
  target.closest("button, [type=checkbox]")?.as<HTMLElement>()
}
