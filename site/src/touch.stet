// A browser sends no click for a finger that has shared the screen, so those taps are counted here.
// This goes by touch events, since pointer events stop for every finger once one of them slides.
import browser
import ./commands
import ./fingers { Hand, Pixel }
import ./game

// The controls that are pressed against the clock.
pub type Control = lamp(Size) | pause

type Press { element: Element, control: Control? }

var hand = Hand()
var presses = Map<Int, Press>()
var landings = 0

// The page calls this with none for a finger that lands anywhere else, since that's company too.
pub fn land(handle: EventHandle, control: Control?) {
  event = browser.event_of(handle)?.as<TouchEvent>() else return
  element = event.target_element else return
  event.stop_propagation()

  // Fingers that land at the same instant are all listed in each one's event.
  for touch in event.changed_touches {
    if event.target_touches.any(other => other.identifier == touch.identifier) {
      @hand.land(touch.identifier, pixel_of(touch), event.time_stamp)
      @presses[touch.identifier] = Press { element, control }
      @landings += 1
    }
  }
}

// A finger's events go to the element that it landed on, and don't bubble once that has left the
// page, as a hint or a mark may.
task follow_fingers {
  restart on @landings

  for _, press in @presses {
    press.element.on_touchmove(event => move(event), passive: true)
    press.element.on_touchend(event => lift(event))
    press.element.on_touchcancel(event => cancel(event))
  }
}

// These are the screen's pixels, since a zoomed page moves with the finger that drags it.
fn pixel_of(touch: Touch) -> Pixel { Pixel { x: touch.screen_x, y: touch.screen_y } }

fn move(event: TouchEvent) {
  for touch in event.changed_touches { @hand.move(touch.identifier, pixel_of(touch)) }
}

fn lift(event: TouchEvent) {
  move(event)
  for touch in event.changed_touches {
    press = @presses.swap_remove(touch.identifier) else continue
    if @hand.lift(touch.identifier, event.time_stamp) and press.control is some(control) {
      // No browser can then count it again as a click.
      if event.cancelable { event.prevent_default() }
      tap(control)
    }
  }
}

fn cancel(event: TouchEvent) {
  for touch in event.changed_touches {
    @presses.swap_remove(touch.identifier)
    @hand.cancel(touch.identifier)
  }
}

// A key may have opened a dialog or a smaller town while the finger was down.
fn tap(control: Control) {
  if commands.popup is not none { return }
  match control {
    :lamp(index) => if index < game.evening.grid.lamps.size { game.tap(index) }
    :pause => commands.run(:pause)
  }
}
