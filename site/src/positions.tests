import ./rules/helpers { chart_of, deep, plan_of }

test "the chart's far corners are 3 minutes of latitude and 6.5 of longitude apart" {
  estuary = chart_of(_ => deep)
  expect as_text(stations(estuary, plan_of(estuary, [(0, 0), (319, 219)]))).lines() == [
    "Receiver\tLatitude\tLongitude\tDepth at low water",
    "R01\t48°01.993' N\t012°19.990' W\t5.0 m",
    "R02\t47°59.037' N\t012°13.553' W\t5.0 m",
  ]
}

test "a GPX file is a declaration, and a gpx element that holds a waypoint for each mooring" {
  estuary = chart_of(_ => deep)
  expect as_gpx(stations(estuary, plan_of(estuary, [(0, 0), (319, 219), (205, 128)]))).lines() == [
    `<?xml version="1.0" encoding="UTF-8"?>`,
    `<gpx version="1.1" creator="Listening Gate Planner" xmlns="http://www.topografix.com/GPX/1/1">`,
    `  <wpt lat="48.03322" lon="-12.33317"><name>R01</name></wpt>`,
    `  <wpt lat="47.98395" lon="-12.22588"><name>R02</name></wpt>`,
    `  <wpt lat="48.00442" lon="-12.26423"><name>R03</name></wpt>`,
    `</gpx>`,
  ]
}

fn number_between(text: Str, start: Str, end: Str) -> F64 {
  (_, some(rest)) = text.cut_text(start) else panic("there's no such part")
  rest.cut_text(end).0.to_float() else panic("not a number")
}

// Reads an angle such as 48°01.993' N, in degrees.
fn degrees_in(angle: Str) -> F64 {
  minutes = number_between(angle, "°", "'")
  expect minutes < 60.0
  number_between(" {angle}", " ", "°") + minutes / 60.0
}

test "in every row and column, the text and the GPX lead to within 2 m of the mooring" {
  estuary = chart_of(_ => deep)
  for x in 0..320 {
    y = x % 220
    list = stations(estuary, plan_of(estuary, [(x, y)]))
    gpx = as_gpx(list)
    for (north, west) in [
      (degrees_in(list[0].latitude()), degrees_in(list[0].longitude())),
      (number_between(gpx, `lat="`, `"`), -number_between(gpx, `lon="`, `"`)),
    ] {
      // The chart's corner is at 48°02' N, 12°20' W.
      south_error = (48.0 * 60.0 + 2.0 - north * 60.0) * 1852.0 - (F64(y) + 0.5) * 25.0
      east_error = (12.0 * 60.0 + 20.0 - west * 60.0) * 1239.0 - (F64(x) + 0.5) * 25.0
      expect (south_error * south_error + east_error * east_error).sqrt() < 2.0
    }
  }
}
