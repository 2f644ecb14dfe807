// What a chart plotter might write: one receiver, among a mark of its own, a comment and a track.
pub const plotter_file = """
  <?xml version="1.0"?>
  <gpx version="1.1" creator="plotter" xmlns="http://www.topografix.com/GPX/1/1">
    <wpt lon='-12.26053' lat='48.02400'>
      <time>2027-01-08T09:30:00Z</time>
      <name>R07</name>
    </wpt>
    <wpt lat="48.01140" lon="-12.25851"><name>002</name></wpt>
    <!-- <wpt lat="48.01140" lon="-12.25851"><name>R08</name></wpt> -->
    <trk><name>R09</name><trkseg><trkpt lat="48.01140" lon="-12.25851"/></trkseg></trk>
  </gpx>
  """
