// A tile for each weather and tide, which shows how the gate does there and chooses it.
import ../hand
import ../outlook { Grade }
import ../planner
import ../rules/conditions { Conditions, Weather, tides }
import ../words

pub view OutlookGrid() {
  <section class="outlook" class.waiting={hand.load is not none}>
    <h2>"In every weather and tide"</h2>
    <div class="tiles">
      for weather in Weather.all {
        <span class="weather">{weather.label}</span>
        for tide in tides {
          <Tile trial={Conditions { weather, tide }}/>
        }
      }
      <span class="weather">"Tide, m"</span>
      for tide in tides {
        <span>
          if tide % 100 == 0 { "{tide / 100}" }
        </span>
      }
    </div>
    <ul>
      for grade in Grade.all {
        <li><span class="mark {grade.name}"></span>{grade.label}</li>
      }
    </ul>
    <p>{outlook.summary}</p>
  </section>
}

view Tile(trial: Conditions) {
  live grade = outlook.grades.get(trial)
  live label =
    "{trial.weather.label}, {words.meters(trial.tide)}: {@grade?.label else "Not tried yet"}"

  // The weather buttons and the tide's slider reach the same choices with far fewer presses of Tab.
  <button
    class="plain tile"
    tabindex="-1"
    aria-label={@label}
    data-tip={@label}
    aria-pressed={trial == planner.chosen}
    on.click={planner.choose(trial.weather, trial.tide)}
  >
    if @grade is some(grade) { <span class="mark {grade.name}"></span> }
  </button>
}
