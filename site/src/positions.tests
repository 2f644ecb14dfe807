import ./rules/helpers { chart_of, deep, plan_of }

test "the chart's far corners are 3 minutes of latitude and 6.5 of longitude apart" {
  estuary = chart_of(_ => deep)
  expect as_text(stations(estuary, plan_of(estuary, [(0, 0), (319, 219)]))).lines() == [
    "Receiver\tLatitude\tLongitude\tDepth at low water",
    "R01\t48°01.993' N\t012°19.990' W\t5.0 m",
    "R02\t47°59.037' N\t012°13.553' W\t5.0 m",
  ]
}
