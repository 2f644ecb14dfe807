import page

// A place on the screen, in CSS pixels from the window's top left corner unless it says otherwise.
// A place on the chart is a Point, which is in squares.
pub data Pixel { x: F64, y: F64 }

pub fn under(event: PointerEvent) -> Pixel { Pixel { x: event.client_x, y: event.client_y } }

pub fn middle_of(box: page.Rect) -> Pixel {
  Pixel { x: box.x + box.width / 2.0, y: box.y + box.height / 2.0 }
}

pub fn Pixel.distance_to(self, other: Pixel) -> F64 {
  (across, down) = (other.x - @x, other.y - @y)
  (across * across + down * down).sqrt()
}
