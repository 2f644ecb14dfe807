// Writes a plan out for the boat, in latitude and longitude, and finds the square that holds a
// position.
import fields
import ./reading/angle { WrittenAngle }
import ./rules/chart { Chart }
import ./rules/grid { Square, square_at, square_meters }
import ./rules/plan { Mooring, Plan, Receiver }
import ./words

// An angle in thousandths of a minute, each of which is less than two meters on the water.
type Angle = Int

const minute = 1000
const degree = 60 * minute

// The chart's top left corner is in the open Atlantic, so it can't be taken for a real place.
const corner_north = 48 * degree + 2 * minute
const corner_west = 12 * degree + 20 * minute

// The chart is small enough to treat as flat.
const meters_a_minute_north = 1852
const meters_a_minute_west = 1239

// `depth` is in centimeters at low water.
pub data Station { receiver: Receiver, north: Angle, west: Angle, depth: Int }
pub Station is fields.Fields

pub fn stations(estuary: Chart, layout: Plan) -> List<Station> {
  claim result.size == layout.moored().size
  claim every i, mooring in layout.moored() { result[i].marks(estuary, mooring) }

  layout.moored().map(it => Station {
    receiver: it.receiver,
    north: corner_north - angle_to_middle(it.square.y, meters_a_minute_north),
    west: corner_west - angle_to_middle(it.square.x, meters_a_minute_west),
    depth: estuary.depth(it.square, 0),
  })
}

// A station has a mooring's number and its depth at low water, and is within a meter of it each
// way. The chart's corner is at 48°02' N, 12°20' W.
spec fn Station.marks(self, estuary: Chart, mooring: Mooring) -> Bool {
  millimeters_south = ((48 * 60 + 2) * 1000 - @north) * 1852
  millimeters_east = ((12 * 60 + 20) * 1000 - @west) * 1239
  @receiver == mooring.receiver
    and @depth == -Int(estuary.heights.at(mooring.square))
    and (millimeters_south - (mooring.square.y * 25_000 + 12_500)).abs() <= 1000
    and (millimeters_east - (mooring.square.x * 25_000 + 12_500)).abs() <= 1000
}

fn angle_to_middle(squares: Int, meters_a_minute: Int) -> Angle {
  half_meters = (2 * squares + 1) * square_meters
  (half_meters * minute + meters_a_minute) / (2 * meters_a_minute)
}

// Returns none for a position that's off the chart. A square holds its north and west edges.
pub fn square_holding(latitude: WrittenAngle, longitude: WrittenAngle) -> Square? {
  if latitude.is_negative or not longitude.is_negative { return none }
  square_at(
    try squares_from(corner_west, longitude, meters_a_minute_west),
    try squares_from(corner_north, latitude, meters_a_minute_north),
  )
}

fn squares_from(corner: Angle, angle: WrittenAngle, meters_a_minute: u16) -> Int? {
  meters = corner / minute * meters_a_minute - (try angle.meters_rounded_up(meters_a_minute))
  meters.floor_div(square_meters)
}

pub fn Station.name(self) -> Text { "R{@receiver.zero_pad(2)}" }
pub fn Station.latitude(self) -> Text { "{with_minutes(@north, 2)} N" }
pub fn Station.longitude(self) -> Text { "{with_minutes(@west, 3)} W" }

fn with_minutes(angle: Angle, digits: Int) -> Text {
  (degrees, minutes, thousandths) = (angle / degree, angle % degree / minute, angle % minute)
  "{degrees.zero_pad(digits)}°{minutes.zero_pad(2)}.{thousandths.zero_pad(3)}'"
}

pub const heading = "Receiver\tLatitude\tLongitude\tDepth at low water"

// Tabs let this be pasted into a spreadsheet as well as a message.
pub fn as_text(list: [Station]) -> Text {
  lines =
    list.map(it => "{it.name()}\t{it.latitude()}\t{it.longitude()}\t{words.meters(it.depth)}\n")
  "{heading}\n" + lines.join("")
}

// GPX is the file of waypoints that chart plotters read.
pub fn as_gpx(list: [Station]) -> Text {
  waypoints = list.map(
    it => "  <wpt lat=\"{in_degrees(it.north)}\" lon=\"{in_degrees(-it.west)}\"><name>{it.name()}</name></wpt>\n"
  )
  """
    <?xml version="1.0" encoding="UTF-8"?>
    <gpx version="1.1" creator="Listening Gate Planner" xmlns="http://www.topografix.com/GPX/1/1">
    {waypoints.join("")}</gpx>
    """
}

fn in_degrees(angle: Angle) -> Text { (F64(angle) / F64(degree)).to_fixed(5) }
