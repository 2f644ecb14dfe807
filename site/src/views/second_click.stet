// Keeps the second of a double click or a double tap from the page, when the first has closed a
// dialog. Any click in a dialog leaves an unseen shield behind it for a moment, so no dialog has to
// say that it's closing.
import page
import ../input/input

// Most systems allow this long for a double click.
const double_click_time = 500ms

// How many pixels from the first the second may land.
const mouse_slip = 10.0
const finger_slip = 40.0

data Shield { x: F64, y: F64, radius: F64 }

var shield: Shield? = none

// Whether the clicks that the browser is counting in a row include one in a dialog.
var follows_dialog = false

fn is_dialog_open() -> Bool { page.exists("dialog[open]") }

action raise_shield(event: PointerEvent) {
  restart if running

  radius = if event.touch or event.pen { finger_slip } else { mouse_slip }
  @shield = Shield { x: event.client_x, y: event.client_y, radius }

  // New ranges can keep the page busy, while the second click waits its turn.
  _ = await Window.next_frame()
  await sleep(double_click_time)
  @shield = none
}

pub fn release(event: PointerEvent) {
  if is_dialog_open() { raise_shield(event) }
}

// A mouse may be set to allow longer than the shield lasts. Only `mousedown` has its count of
// clicks.
pub fn press_mouse(event: PointerEvent) {
  if is_dialog_open() {
    @follows_dialog = true
  } else if event.click_count <= 1 {
    @follows_dialog = false
  } else if @follows_dialog {
    event.prevent_default()
    input.let_go()
    raise_shield(event)
  }
}

pub view SecondClickShield() {
  // A press renews it, so that it's still there when that's lifted, and leaves the focus alone.
  if @shield is some(shield) {
    <div
      class="shield"
      style.left="{shield.x}px"
      style.top="{shield.y}px"
      style.width="{2.0 * shield.radius}px"
      on.pointerdown={raise_shield(event)}
      on.mousedown={event.prevent_default()}
    ></div>
  }
}
