// The choice of weather and tide, and the way to change the ranges.
import ../planner
import ../rules/conditions { Tide, Weather, high_water, tide_step }
import ../words
import ./range_boxes { RangeBoxes }

pub view Controls() {
  var shows_ranges = false

  <section aria-label="Conditions">
    <div class="hearing">
      <div class="weathers" role="group" aria-label="Weather">
        for weather in Weather.all {
          <button
            aria-pressed={weather == planner.chosen.weather}
            on.click={planner.choose(weather, planner.chosen.tide)}
          >
            <span>{weather.label}</span>
            " "
            <small>"hears {planner.ranges_in_use.in_weather(weather)} m"</small>
          </button>
        }
      </div>
      <button on.click={@shows_ranges = true}>"Ranges"</button>
    </div>
    <div class="tide">
      "Tide"
      <input
        type="range"
        aria-label="Tide"
        aria-valuetext={words.meters(planner.chosen.tide)}
        min="0"
        max={high_water}
        step={tide_step}
        value={planner.chosen.tide}
        on.input={planner.choose(planner.chosen.weather, value)}
      />
      <span class="number">{words.meters(planner.chosen.tide)}</span>
    </div>
  </section>
  if @shows_ranges { <RangeBoxes on.close={@shows_ranges = false}/> }
}
