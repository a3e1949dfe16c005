// Tells a tap from a drag or a pinch, for each of several fingers that are on the screen at once.

// A finger may roll this many pixels and still tap, as it may in Chromium when it's alone. The page
// begins to zoom when the gap between two fingers has changed by twice as much.
const slack = 15.0

// A finger that lands beside a drag is gone within this long if it's tapping, and stays to pinch.
const quick_tap_ms = 500.0

pub data Pixel { x: F64, y: F64 }

fn Pixel.distance_to(self, other: Pixel) -> F64 { (@x - other.x).hypot(@y - other.y) }

// `gaps` has how far away each other finger was, when the two were first down together.
type Finger {
  start: Pixel,
  start_ms: F64,
  at: Pixel,
  gaps: Map<Int, F64>,
  landed_beside_drag: Bool,
  has_slid: Bool = false,
  has_pinched: Bool = false,
}

pub type Hand { fingers: Map<Int, Finger> }

pub fn Hand.new() -> Hand { Hand { fingers: Map() } }

pub fn Hand.land(edit self, id: Int, at: Pixel, ms: F64) {
  @fingers.swap_remove(id)
  var gaps = Map<Int, F64>()
  for other_id, edit other in @fingers {
    gaps[other_id] = at.distance_to(other.at)
    other.gaps[id] = at.distance_to(other.at)
  }

  landed_beside_drag = @fingers.any((_, other) => other.has_slid)
  @fingers[id] = Finger { start: at, start_ms: ms, at, gaps, landed_beside_drag }
}

pub fn Hand.move(edit self, id: Int, to: Pixel) {
  for other_id, edit finger in @fingers {
    if other_id == id {
      finger.at = to
      if to.distance_to(finger.start) > slack { finger.has_slid = true }
    } else if finger.gaps.get(id) is some(gap) {
      // This one is half of a pinch even if it holds still.
      if (to.distance_to(finger.at) - gap).abs() > 2.0 * slack { finger.has_pinched = true }
    }
  }
}

// Returns whether the finger tapped while it shared the screen. A browser sends a click for every
// other tap.
pub fn Hand.lift(edit self, id: Int, ms: F64) -> Bool {
  // No finger counts twice here, and lifting one takes nothing from another's tap.
  claim not @fingers.has(id) and (not result or (old @fingers).has(id))
  claim every other_id, other in old @fingers {
    other_id == id or identical(@fingers.get(other_id), some(other))
  }

  finger = @fingers.swap_remove(id) else return false
  is_quick_beside_drag = finger.landed_beside_drag and ms - finger.start_ms < quick_tap_ms
  not finger.gaps.is_empty()
    and not finger.has_slid
    and (not finger.has_pinched or is_quick_beside_drag)
}

pub fn Hand.cancel(edit self, id: Int) { @fingers.swap_remove(id) }
