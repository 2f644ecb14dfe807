// Says whether the gate is closed under the chosen conditions.
import icons { Icon }
import ../drawing/thread { kilometers }
import ../fish
import ../losses
import ../planner
import ../words

pub view Verdict() {
  live without = if losses.lost is some(lost) { " without {lost}" } else { "" }
  live when =
    "In {planner.chosen.weather.name} weather with {words.meters(planner.chosen.tide)} of tide"

  <section class="verdict" class.open={fish.escape is not none} role="status">
    if fish.escape is some(escape) {
      <h2><Icon name={icons.fish_symbol}/>"Gate open{@without}"</h2>
      <p>
        "{@when}, a fish can swim {kilometers(escape).to_fixed(1)} km to sea unheard, "
        <strong>{words.passage(escape)}</strong>"."
      </p>
    } else {
      <h2><Icon name={icons.ear}/>"Gate closed{@without}"</h2>
      <p>"{@when}, no fish can get from the river to the sea without being heard."</p>
    }
  </section>
}
