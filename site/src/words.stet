// How the page puts things.
import ./point { Point }

pub fn meters(centimeters: Int) -> Text { "{centimeters / 100}.{centimeters % 100 / 10} m" }

// This line runs through both Heron Island and Long Holm, which divide it into three passages.
const narrows_x = 204.0

// Names the passage by which a thread leaves the estuary.
pub fn passage(thread: [Point]) -> Str {
  last_inside = thread.last_where(it => it.x < narrows_x) else panic("a thread begins at the river")
  if last_inside.y < 75.0 { return "through North Gut" }
  if last_inside.y < 147.0 { "down the main channel" } else { "over the Wade" }
}
