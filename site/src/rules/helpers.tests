import ./chart { Chart, Height }
import ./grid { Grid, Square }

pub const deep: Height = -500
pub const rock: Height = 900

pub fn chart_of(height: fn(Square) -> Height) -> Chart {
  Chart { heights: Grid.filled_by(height), is_lane: Grid.filled(false) }
}
