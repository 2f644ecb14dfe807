// Reads positions back in, and shows what they'd do before anything changes.
import fields
import uploads
import extra/data_table { column }
import widgets/dialog
import ../outlook
import ../planner
import ../reading/reading { Reading, most_bytes }
import ../rules/plan { Plan }
import ../rules/preview { Effect, Others, Preview, is_problem }
import ../words

pub view Reader(on.close) {
  var text = ""
  var file_error: Text? = none
  var brings_others_aboard = false
  live others: Others = if @brings_others_aboard { :come_aboard } else { :stay }
  live found = Reading.of(@text)
  live previewed = Preview.of(planner.chart, planner.layout, @found.entries, @others)
  live problems = @previewed.effects.count(is_problem)

  action open(file: File) {
    restart if running

    @file_error = none
    if Files.size(file) > most_bytes {
      @file_error = "{Files.name(file)} wasn't opened, because it's over 1 MB."
    } else if await Files.read_text(file) is some(contents) {
      @text = contents
    } else {
      @file_error = "{Files.name(file)} wasn't opened, because it can't be read as UTF-8 text."
    }
  }

  <dialog.Dialog class="reader" aria-label="Read positions" on.close={on.close()}>
    <h2>"Read positions"</h2>
    <label>
      "A list of positions, or GPX"
      <textarea
        autofocus
        spellcheck="false"
        autocapitalize="off"
        placeholder="R07 48°01.440' N 012°15.632' W\nR08, 48.01140, -12.25851"
        value={edit @text}
        on.input={@file_error = none}
      ></textarea>
    </label>
    <div class="row">
      <uploads.FileButton multiple={false} on.files={for file in value { open(file) }}>
        "Open a file"
      </uploads.FileButton>
      <label>
        <input type="checkbox" checked={edit @brings_others_aboard}/>"Bring the others aboard"
      </label>
    </div>
    if @file_error is some(error) { <p class="danger" role="alert">{error}</p> }
    if not @found.entries.is_empty() {
      <PreviewTable found={@found} effects={@previewed.effects}/>
    }
    <footer>
      <div class="findings" role="status">
        if @found.flaw is some(flaw) { <p class="danger">{words.flaw(flaw)}</p> }
        if @found.skipped_waypoints > 0 {
          <p>{words.skipped_waypoints(@found.skipped_waypoints)}</p>
        }
        if @found.is_gpx and @found.entries.is_empty() {
          <p>"This GPX has no receiver's position."</p>
        }
        if @brings_others_aboard and not @found.entries.is_empty() {
          <p>{words.coming_aboard(@previewed.coming_aboard)}</p>
        }
        if @problems > 0 {
          <p class="danger">
            "{@problems.with_noun("entry has", "entries have")} a problem, so none can be used."
          </p>
        }
        if @previewed.outcome is some(outcome) { <Sentence outcome={outcome}/> }
      </div>
      <button class="ghost" on.click={on.close()}>"Close"</button>
      <UseButton
        outcome={@previewed.outcome}
        on.use={if planner.use_positions(@found.entries, @others, value) { on.close() }}
      />
    </footer>
  </dialog.Dialog>
}

view Sentence(outcome: Plan) {
  live trial = outlook.grading(outcome)

  <p>{@trial.summary}</p>
}

// It sends the plan that was last drawn.
view UseButton(outcome: Plan?, on.use: Plan) {
  <button
    class="primary"
    disabled={outcome is none}
    on.click={if outcome is some(it) { on.use(it) }}
  >
    "Use these positions"
  </button>
}

// The table needs only each row's place. The words are made for just the rows that are in view.
data Place { index: Int }
Place is fields.Fields

view PreviewTable(found: Reading, effects: [Effect]) {
  live columns = [
    column("label", if found.is_gpx { "Name" } else { "Line" }, width: 56, has_data: false),
    column("receiver", "Receiver", width: 68, has_data: false),
    column("finding", "What would happen", cell_class: "wrap", has_data: false),
  ]
  live places = List.filled_by(effects.size, index => Place { index })
  live table = data_table.table(@places, it => "{it.index}", @columns, is_paged: false)

  <data_table.Table table={@table} class="rows" label="Preview" cards={false}>
    view cell(place, field) {
      effect = effects.get(place.index) else return
      match field {
        "label" => "{found.labels[place.index]}"
        "receiver" => if found.entries[place.index].receiver() is some(receiver) { "{receiver}" }
        else => <span class.danger={is_problem(effect)}>{words.effect(effect)}</span>
      }
    }
  </data_table.Table>
}
