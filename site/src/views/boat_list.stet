// The mooring positions, to copy out or to load into the boat's plotter.
import browser
import extra/data_table { column }
import widgets/dialog
import widgets/toasts
import ../outlook
import ../planner
import ../positions
import ../words

live stations = positions.stations(planner.chart, planner.layout)

action copy_positions() {
  skip if running

  if await Clipboard.write(positions.as_text(@stations)) {
    toasts.show("The positions are copied.", kind: :success)
  } else {
    toasts.show("This browser wouldn't copy them. Select the table and copy that.", kind: :error)
  }
}

fn download() {
  Files.download(File([positions.as_gpx(@stations)], "moorings.gpx"))
}

pub view BoatList(on.close) {
  live columns = [
    column("receiver", "Receiver"),
    column("north", "Latitude"),
    column("west", "Longitude"),
    column("depth", "Depth"),
  ]
  live table = data_table.table(@stations, it => it.name(), @columns, default_sort: "receiver")

  <dialog.Dialog class="boat-list" aria-label="Positions for the boat" on.close={on.close()}>
    <h2>"Positions for the boat"</h2>
    <p>"{outlook.summary} Depths are at low water."</p>
    <data_table.Table
      table={@table}
      class="stations"
      label="Moorings"
      cards={false}
      empty="No receiver is in the water yet."
    >
      view cell(station, field) {
        match field {
          "receiver" => "{station.name()}"
          "north" => "{station.latitude()}"
          "west" => "{station.longitude()}"
          else => "{words.meters(station.depth)}"
        }
      }
    </data_table.Table>
    <footer>
      <button class="ghost" on.click={on.close()}>"Close"</button>
      <button disabled={@stations.is_empty()} on.click={download()}>"Download GPX"</button>
      <button class="primary" autofocus disabled={@stations.is_empty()} on.click={copy_positions()}>
        "Copy"
      </button>
    </footer>
  </dialog.Dialog>
}
