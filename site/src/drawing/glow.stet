import ../rules/conditions { Range }
import ../rules/gate { Listener }
import ../rules/grid { Square, square_meters }
import ./outline { outline }

// Returns an SVG path round the squares that a receiver hears.
pub fn glow_path(listener: Listener, range: Range) -> Text {
  heard = Set.of(listener.heard)
  mooring = listener.mooring.square
  outline(listener.heard, square => {
    // Only the sign decides what's inside. The size just makes the rim a smooth arc.
    size = distance_from_rim(range, mooring, square).clamp(0.05, 1.0)
    if heard.has(square) { size } else { -size }
  })
}

fn distance_from_rim(range: Range, mooring: Square, square: Square) -> F64 {
  (across, down) =
    (F64((square.x - mooring.x).abs()) + 0.5, F64((square.y - mooring.y).abs()) + 0.5)
  (F64(range) / F64(square_meters) - (across * across + down * down).sqrt()).abs()
}
