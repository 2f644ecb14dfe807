// What the ground and the tide make of each square: water to swim in, or a place for a mooring.
import ./conditions { Tide, high_water }
import ./grid { Grid, Square }

// A sturgeon needs this many centimeters of water.
pub const swimming_depth = 50

// A mooring needs this many at the lowest tide.
pub const mooring_depth = 50

// Centimeters above chart datum. Ground that never dries has a negative height.
pub type Height = i16

pub data Chart { heights: Grid<Height>, is_lane: Grid<Bool> }

// The centimeters of water over a square, or zero or less if it's dry.
pub fn Chart.depth(self, square: Square, tide: Tide) -> Int { tide - Int(@heights.at(square)) }

pub fn Chart.is_wet(self, square: Square, tide: Tide) -> Bool { @depth(square, tide) > 0 }

pub fn Chart.can_swim(self, square: Square, tide: Tide) -> Bool {
  @depth(square, tide) >= swimming_depth
}

pub type Obstacle = land | drying_ground | shipping_lane | shallows

// Says why a mooring can't go in a square, if it can't. That doesn't depend on the tide, since a
// mooring stays out through all of them.
pub fn Chart.obstacle(self, square: Square) -> Obstacle? {
  claim (result is none) == (@depth(square, 0) >= 50 and not @is_lane.at(square))
  claim match result {
    some(:land) => not @is_wet(square, high_water)
    some(:drying_ground) => @is_wet(square, high_water) and not @is_wet(square, 0)
    some(:shipping_lane) => @is_lane.at(square)
    some(:shallows) => 0 < @depth(square, 0) < 50 and not @is_lane.at(square)
    none => every tide: Tide { @is_wet(square, tide) }
  }

  height = @heights.at(square)
  if height >= high_water { return :land }
  if height >= 0 { return :drying_ground }
  if @is_lane.at(square) { return :shipping_lane }
  if @depth(square, 0) < mooring_depth { return :shallows }
  none
}
