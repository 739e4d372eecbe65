// A field's entry is settled before the page is printed, so that the paper's figures are the ones
// that its answers are for.
import ./presses

// It's true while an entry is being settled for a printout.
pub var is_preparing = false

pub fn print() {
  await prepare()
  _ = await Window.next_frame()  // A refused entry's text is only put back after the draw.
  Window.print()
}

task prepare_for_the_browsers_own_print {
  loop {
    await Window.wait_for(["beforeprint"])
    await prepare()
  }
}

fn prepare() {
  @is_preparing = true
  await presses.leave_field()
  @is_preparing = false
}
