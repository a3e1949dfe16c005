// Moves the keyboard's focus from lamp to lamp.
import ../rules/power { Lamp }
import ./frame { Frame, block }

// The lamp that this key leads to, or none if it isn't an arrow. At the town's edge, it's the same
// lamp.
pub fn lamp_beside(lamps: [Lamp], from: Size, key: Str, frame: Frame) -> Size? {
  (across, down) = match key {
    "ArrowLeft" => (-block, 0)
    "ArrowRight" => (block, 0)
    "ArrowUp" => (0, -block)
    "ArrowDown" => (0, block)
    else => return none
  }

  goal = frame.point(lamps[from].spot).moved(across, down)
  lamps.find_where(lamp => frame.point(lamp.spot) == goal) else from
}
