// Keeps a finger that scrolls the page from moving the slider that it lands on.
//
// A browser's slider jumps to a finger at once, before anyone can tell what the finger is doing. So
// each move is taken back before the page hears of it, until it's clearly a drag or a tap.
import browser

// A drag goes this many pixels sideways. By then, a browser that's going to scroll has said so.
const least_drag = 20.0

// A finger is taken for a `tap` until it shows otherwise. A `brake` stops a page that's still
// gliding from the last swipe.
type Gesture = tap | brake | drag | swipe

// `found` is the slider's value when the finger landed, and `pointed_at` is the one under it now.
data Finger {
  slider: HTMLInputElement,
  x: F64,
  y: F64,
  found: Text,
  pointed_at: Text? = none,
  gesture: Gesture = :tap,
}

var fingers = Map<Int, Finger>()

// This listens to the whole page, so it covers every slider, even one inside a widget.
pub fn guard_sliders() {
  document.on_touchstart(event => land(event), capture: true, passive: true)
  document.on_touchmove(event => follow(event), capture: true, passive: true)
  document.on_touchend(event => lift(event), capture: true, passive: true)
  document.on_touchcancel(event => lift(event), capture: true, passive: true)
  document.on_input(event => take_back(event), capture: true)

  // A browser cancels its pointers when it takes over to scroll, though their touches go on.
  document.on_pointercancel(_ => settle_on(:swipe))
  document.on_scrollend(_ => settle_on(:brake))
}

fn land(event: TouchEvent) {
  for touch in event.changed_touches {
    slider = touch.target.as<HTMLInputElement>() else continue
    if slider.type != "range" { continue }
    @fingers[touch.identifier] = Finger {
      slider,
      x: touch.client_x,
      y: touch.client_y,
      found: slider.value,
    }
  }
}

fn follow(event: TouchEvent) {
  for touch in event.changed_touches {
    edit finger = @fingers.get(touch.identifier) else continue

    // The browser's input event comes next, and sets this again. But it sends none for a finger
    // that's back over `found`, and lifting that one mustn't apply a value that it has left.
    finger.pointed_at = none
    (across, down) = ((touch.client_x - finger.x).abs(), (touch.client_y - finger.y).abs())
    if finger.gesture is :tap | :brake and max(across, down) >= least_drag {
      finger.gesture = if across > down { :drag } else { :swipe }
    }
  }
}

fn settle_on(gesture: Gesture) {
  for _, edit finger in @fingers {
    if finger.gesture is :tap | :brake { finger.gesture = gesture }
  }
}

fn take_back(event: Event) {
  slider = event.target?.as<HTMLInputElement>() else return
  for _, edit finger in @fingers {
    if finger.slider == slider and finger.gesture != :drag {
      finger.pointed_at = slider.value
      slider.value = finger.found
      event.stop_propagation()
    }
  }
}

fn lift(event: TouchEvent) {
  for touch in event.changed_touches {
    finger = @fingers.swap_remove(touch.identifier) else continue
    if event.type == "touchend" and finger.gesture == :tap and finger.pointed_at is some(value) {
      move_to(finger.slider, value)
    }
  }
}

// The browser doesn't repeat a tap's move, so this makes it as the browser would have.
action move_to(slider: HTMLInputElement, value: Text) {
  queue if running

  slider.value = value
  _ = await slider.dispatch_event(Event("input", bubbles: true))
}
