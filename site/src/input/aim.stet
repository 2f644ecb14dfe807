// What a pixel in the window means: which square, which buoy, or the boat.
import page
import ../point { Point }
import ../rules/grid { Square, columns, rows }
import ../rules/plan { Receiver, receiver_count }
import ./pixel { Pixel }

// The browser rounds where it lays things out, so distances this many pixels apart are a tie.
const tie_margin = 0.05

pub fn is_over_deck(spot: Pixel) -> Bool { is_over("#deck", spot) }

// When the chart is zoomed in, it runs on unseen beyond its frame. That part doesn't count.
pub fn square_under(spot: Pixel) -> Square? {
  if not is_over("#frame", spot) { return none }
  box = try page.rect("#chart")
  Point {
    x: (spot.x - box.x) / box.width * F64(columns),
    y: (spot.y - box.y) / box.height * F64(rows),
  }.square()
}

pub fn middle_of_frame() -> Square {
  box = page.rect("#frame") else panic("the chart isn't drawn")
  square_under(pixel.middle_of(box)) else panic("the chart fills its frame")
}

fn is_over(selector: Str, spot: Pixel) -> Bool {
  box = page.rect(selector) else return false
  box.x <= spot.x < box.x + box.width and box.y <= spot.y < box.y + box.height
}

// A buoy as it's drawn, with its radius in pixels.
pub data Drawn { receiver: Receiver, middle: Pixel, radius: F64 }

// On a phone each buoy has an unseen margin to aim at, and the browser would give a press to the
// top margin, even where another buoy shows through it.
//
// The spot is within reach of some buoy. A higher number is drawn over a lower one, and the
// `carried` one over them all.
pub fn buoy_meant(spot: Pixel, carried: Receiver?) -> Drawn {
  buoys = drawn_buoys()
  under = buoys.filter(it => it.middle.distance_to(spot) <= it.radius)
  if (under.first_where(it => it.receiver == carried) else under.last()) is some(on_top) {
    return on_top
  }

  buoys.first_where(it => buoys.all(other => {
    it.middle.distance_to(spot) <= other.middle.distance_to(spot) + tie_margin
  })) else panic("a buoy was pressed")
}

fn drawn_buoys() -> List<Drawn> {
  var found = List<Drawn>()
  for receiver in 1..=receiver_count {
    box = page.rect("#mooring-{receiver}") else continue
    found.push(Drawn { receiver, middle: pixel.middle_of(box), radius: box.width / 2.0 })
  }

  found
}
