// Takes the ranges that she measured. Nothing changes until she uses them.
import widgets/dialog
import ../planner
import ../rules/conditions { Weather }
import ../rules/ranges { Mistake, least_range, most_range, read_ranges, usual_ranges }
import ../words

pub view RangeBoxes(on.close) {
  var calm = "{planner.ranges_in_use.calm}"
  var choppy = "{planner.ranges_in_use.choppy}"
  var rough = "{planner.ranges_in_use.rough}"
  var mistake: Mistake? = none

  fn fill_with_usual() {
    @calm = "{usual_ranges.calm}"
    @choppy = "{usual_ranges.choppy}"
    @rough = "{usual_ranges.rough}"
    @mistake = none
  }

  fn use_them() {
    next = read_ranges(@calm, @choppy, @rough) catch found {
      @mistake = found
      return
    }

    planner.use_ranges(next)
    on.close()
  }

  <dialog.Dialog aria-label="Listening ranges" style.width="28rem" on.close={on.close()}>
    <h2>"Listening ranges"</h2>
    <p>
      "How far a receiver hears your tags in each weather, in whole meters from {least_range} to "
      "{most_range}. Worse weather can't have a longer range."
    </p>
    <form on.submit={use_them()} on.input={@mistake = none}>
      <div class="boxes">
        <RangeBox weather={:calm} typed={edit @calm}/>
        <RangeBox weather={:choppy} typed={edit @choppy}/>
        <RangeBox weather={:rough} typed={edit @rough}/>
      </div>
      if @mistake is some(mistake) {
        <p class="danger" role="alert">{words.mistake_in_ranges(mistake)}</p>
      }
      <footer>
        <button type="button" class="ghost" on.click={on.close()}>"Close"</button>
        <button type="button" on.click={fill_with_usual()}>"Usual ranges"</button>
        <button class="primary">"Use these ranges"</button>
      </footer>
    </form>
  </dialog.Dialog>
}

// It's tied to text, so that whatever is typed gets as far as `read_ranges` and its reasons.
view RangeBox(weather: Weather, edit typed: Text) {
  <label>
    "{weather.label}, m" <input inputmode="numeric" autocomplete="off" value={edit @typed}/>
  </label>
}
