// When a field's entry is settled, which means taken or refused. A field does that itself, at Enter
// or as it loses the focus (see fields.stet). So all that this file does is choose the moment when
// the focus goes:
//
// 1. Tab, or a click on anything but a button or a switch, moves it at once, as on any page.
// 2. A press on a button or a switch holds it until the press ends. The entry is settled then, and
//    the click comes after that (`Frame`).
// 3. A press on the map takes it away before the drag begins (`leave_field`).
// 4. Printing takes it away before the paper is laid out, so that the paper's figures are the ones
//    that its answers are for (`settle_for_printing`).
//
// Printing differs because its dialog may cover the page, so a refusal's notice has to stay until
// it's dismissed. For a refusal to know that, printing has to be what takes the focus, and so the
// Print button is left out of step 2.
import browser
import widgets/toasts

var is_settling_for_printing = false

// It goes round the whole page. A settled entry makes the cards grow and shrink, and if that
// happened as a button was pressed, the button could move away before the click.
pub view Frame(children: view(), ...div) {
  <div on.mousedown={hold_focus(event)} on.mouseup={pass_focus(event)} ...>children()</div>
}

fn hold_focus(event: PointerEvent) {
  if button_pressed_from_field(event) is not none { event.prevent_default() }
}

fn pass_focus(event: PointerEvent) {
  if button_pressed_from_field(event) is some(button) { button.focus(focus_visible: false) }
}

fn button_pressed_from_field(event: PointerEvent) -> HTMLElement? {
  if field_in_use() is none { return none }
  target = try browser.event_of(event.handle)?.target?.as<Element>()
  target.closest("button, [type=checkbox]")?.as<HTMLElement>()
}

fn field_in_use() -> HTMLInputElement? { document.active_element?.as<HTMLInputElement>() }

// Settles the entry, and waits until the page shows what came of it. The map calls this, since a
// finger doesn't take the focus as it lands, though a mouse does.
pub fn leave_field() {
  field = field_in_use() else return
  field.blur()
  await next_draw()
}

// The end of its press never gets to `pass_focus`, so the field still has the focus at the click.
pub view PrintButton(children: view(), ...button) {
  <button on.mouseup={event.stop_propagation()} on.click={await print()} ...>children()</button>
}

fn print() {
  await settle_for_printing()
  _ = await Window.next_frame()  // A refused entry's text is only put back after the draw.
  Window.print()
}

// If a script calls `window.print()`, the paper is laid out before the page can be redrawn. So that
// paper can show a half-typed entry beside the old answers, and README.md gives that limit.
task settle_for_the_browsers_own_print {
  loop {
    await Window.wait_for(["beforeprint"])
    await settle_for_printing()
  }
}

fn settle_for_printing() {
  @is_settling_for_printing = true
  await leave_field()
  @is_settling_for_printing = false
}

// A notice that went away by itself would do so unseen, behind the print dialog. One of 0s stays.
pub fn refuse(notice: Str) {
  toasts.show(notice, kind: :error, duration: if @is_settling_for_printing { 0s } else { 5s })
}
