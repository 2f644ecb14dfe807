// Which buoy on the chart a pointer means. On a phone each has an unseen margin to aim at, and the
// browser would give a press to the top margin, even where another buoy shows through it.
import page
import ./point { Point }
import ./rules/plan { Receiver, receiver_count }

// The browser rounds where it lays things out, so distances this many pixels apart are a tie.
const tie_margin = 0.05

// A buoy as it's drawn, in the window's pixels.
pub data Drawn { receiver: Receiver, middle: Point, radius: F64 }

// The point is within reach of some buoy. A higher number is drawn over a lower one, and the
// `carried` one over them all.
pub fn buoy_meant(point: Point, carried: Receiver?) -> Drawn {
  buoys = drawn_buoys()
  under = buoys.filter(it => it.middle.distance_to(point) <= it.radius)
  if (under.first_where(it => it.receiver == carried) else under.last()) is some(on_top) {
    return on_top
  }

  buoys.first_where(it => buoys.all(other => {
    it.middle.distance_to(point) <= other.middle.distance_to(point) + tie_margin
  })) else panic("a buoy was pressed")
}

fn drawn_buoys() -> List<Drawn> {
  var found = List<Drawn>()
  for receiver in 1..=receiver_count {
    box = page.rect("#mooring-{receiver}") else continue
    middle = Point { x: box.x + box.width / 2.0, y: box.y + box.height / 2.0 }
    found.push(Drawn { receiver, middle, radius: box.width / 2.0 })
  }

  found
}
