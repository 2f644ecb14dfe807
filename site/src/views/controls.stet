// The choice of weather and tide.
import ../planner
import ../rules/conditions { Tide, Weather, high_water, tide_step }
import ../words

pub view Controls() {
  <section aria-label="Conditions">
    <div class="weathers" role="group" aria-label="Weather">
      for weather in Weather.all {
        <button
          aria-pressed={weather == planner.chosen.weather}
          on.click={planner.choose(weather, planner.chosen.tide)}
        >
          <span>{weather.label}</span>
          " "
          <small>"hears {planner.ranges_in_use.in_weather(weather)} m"</small>
        </button>
      }
    </div>
    <div class="tide">
      "Tide"
      <input
        type="range"
        aria-label="Tide"
        aria-valuetext={words.meters(planner.chosen.tide)}
        min="0"
        max={high_water}
        step={tide_step}
        value={planner.chosen.tide}
        on.input={planner.choose(planner.chosen.weather, value)}
      />
      <span class="number">{words.meters(planner.chosen.tide)}</span>
    </div>
  </section>
}
