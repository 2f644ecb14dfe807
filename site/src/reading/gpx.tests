import ../rules/helpers { at, chart_of, deep, plan_of }
import ./samples { plotter_file }

const place = `lat="48.024" lon="-12.26053"`
const seventh = "<wpt {place}><name>R07</name></wpt>"
const only_seventh = [Waypoint { name: "R07", entry: at(7, 216, 41) }]

test "a plotter's own marks are counted, and its comments and tracks are ignored" {
  expect read(plotter_file) == Waypoints { named: only_seventh, skipped: 1 }
}

test "a file that's cut short anywhere is refused" {
  for size in 0..plotter_file.size { expect read(plotter_file[..size]) fails Malformed {} }
}

test "every way of writing a waypoint in XML gives the same entry" {
  file = each(
    "<gpx><wpt\n lat = ' +48.024 ' lon='-012.26053' ><name >\n R07 </name ></wpt></gpx>\n",
    "<gpx><wpt {place}><name><![CDATA[R07]]></name></wpt></gpx>",
    "<gpx><wpt {place}><name>&#82;<!-- - -->&#x30;7</name><desc>&lt;é&amp;</desc></wpt></gpx>",
    "<gpx><wpt note='a > b' {place}><desc><![CDATA[</wpt>]]></desc><name>R07</name></wpt></gpx>",
    "<g:gpx xmlns:g='x'><g:wpt {place}><g:name>R07</g:name></g:wpt></g:gpx>",
    "<gpx xmlns:x='x'><wpt {place}><x:name>R01</x:name><name>R07</name></wpt></gpx>",
    "<gpx><wpt {place}><link><name>R01</name></link><name>R07</name></wpt></gpx>",
    "<!DOCTYPE gpx><?style a?><gpx><metadata><name>R01</name></metadata>{seventh}</gpx><!-- -->",
    "<gpx><rte><rtept {place}><name>R01</name></rtept></rte>{seventh}</gpx>",
    "<gpx>{seventh}<extensions>{seventh}</extensions></gpx>",
  )

  expect read(file) == Waypoints { named: only_seventh, skipped: 0 }
}

test "what isn't well formed, or isn't GPX, is refused whole" {
  file = each(
    "<kml>{seventh}</kml>",
    seventh,
    "<gpx>{seventh}</gpx><gpx/>",
    "<gpx>{seventh}</gpx>\nR01 48.024 -12.26",
    "<gpx>{seventh}</gpx></gpx>",
    "<gpx>{seventh}</gpx><![CDATA[a]]>",
    "<gpx>{seventh}</GPX>",
    "<gpx>{seventh}<a><b></a></b></gpx>",
    "<gpx>{seventh}<wpt lat=48 lon=-12/></gpx>",
    "<gpx>{seventh}<wpt lat='1' lat='2'/></gpx>",
    "<gpx>{seventh}<wpt lat='1'lon='2'/></gpx>",
    "<gpx>{seventh}<wpt lat='<'/></gpx>",
    "<gpx>{seventh}<wpt lat/></gpx>",
    "<gpx>{seventh}<1/></gpx>",
    "<gpx>{seventh}<desc>a < b</desc></gpx>",
    "<gpx>{seventh}<desc>a & b</desc></gpx>",
    "<gpx>{seventh}<desc>&nbsp;</desc></gpx>",
    "<gpx>{seventh}<desc>&#0;</desc></gpx>",
    "<gpx>{seventh}<desc>&#xd800;</desc></gpx>",
    "<gpx>{seventh}<desc>\u{1}</desc></gpx>",
    "<gpx>{seventh}<desc>]]></desc></gpx>",
    "<gpx>{seventh}<!-- -- --></gpx>",
    "<gpx>{seventh}<!DOCTYPE gpx></gpx>",
    "<!DOCTYPE gpx [<!ENTITY a 'b'>]><gpx>{seventh}</gpx>",
    "<gpx><wpt {place}>{seventh}</wpt></gpx>",
    "<gpx>{seventh}\nR01 48.024 -12.26\n</gpx>",
    "<gpx>{seventh}<WPT {place}><name>R01</name></WPT></gpx>",
    "<gpx><metadata>{seventh}</metadata></gpx>",
    "<gpx><wpt {place}><name>R07</name><name>R08</name></wpt></gpx>",
    "<gpx><wpt {place}><name>R0<b/>7</name></wpt></gpx>",
  )

  expect read(file) fails Malformed {}
}

test "a waypoint is an entry only if it's named with an R and a number" {
  names = ["7", "002", "R", "R07 old", "RR7", "", "r7", "R15"]
  waypoints = names.map(it => "<wpt {place}><name>{it}</name></wpt>").join("")
  expect read("<gpx>{waypoints}<wpt {place}/></gpx>") == Waypoints {
    named: [
      Waypoint { name: "r7", entry: at(7, 216, 41) },
      Waypoint { name: "R15", entry: at(15, 216, 41) },
    ],
    skipped: 7,
  }
}

test "a receiver's waypoint with no clear position can't be read" {
  latitude = each("", "lat=''", "lat='.'", "lat='48,024'", "lat='4.8e1'", "lat='48 N'", "lat='+-4'")
  expect read("<gpx><wpt {latitude} lon='-12.26'><name>R07</name></wpt></gpx>").named
    == [Waypoint { name: "R07", entry: :unreadable }]
}

test "elements can be nested to any depth" {
  expect read("<gpx>{"<a>".repeat(20_000)}{"</a>".repeat(20_000)}{seventh}</gpx>").named
    == only_seventh
}

test "what Download GPX writes reads back, in every row and column and for every receiver" {
  estuary = chart_of(_ => deep)
  for start in 0..320 {
    places = List.filled_by(14, i => ((start + 20 * i) % 320, (start + 10 * i) % 220))
    found = read(positions.as_gpx(positions.stations(estuary, plan_of(estuary, places))))
    expect found.skipped == 0
    expect found.named.map(it => it.entry)
      == List.filled_by(14, i => at(i + 1, places[i].0, places[i].1))
  }
}
