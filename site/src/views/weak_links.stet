// Lists the receivers whose loss alone would open the gate.
import ../hand
import ../losses

pub view WeakLinks() {
  <section class="weak-links" class.waiting={hand.load is not none}>
    <h2>"If one receiver is lost"</h2>
    match losses.strength {
      :open => <p>
        "Close the gate first, and any receiver that it can't do without will be marked."
      </p>
      :closed([]) => <p class="holds">"In these conditions the gate holds, whichever one it is."</p>
      :closed(weak_links) => {
        which = if weak_links.size == 1 {
          "this one. Choose it"
        } else {
          "any one of these. Choose one"
        }
        <p>"In these conditions the gate opens without {which} to see the gap."</p>
        <div class="choices">
          for receiver in weak_links {
            <button
              class="small"
              aria-label="Lose receiver {receiver}"
              aria-pressed={losses.lost == receiver}
              on.click={losses.toggle(receiver)}
            >
              "{receiver}"
            </button>
          }
        </div>
      }
    }
  </section>
}
