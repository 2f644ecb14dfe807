// Above the chart, a notice for each trouble with a save, for as long as it lasts.
import ../planner
import ../words

pub view Notices() {
  for text in planner.troubles.map(words.notice) {
    <p class="notice alert warning" role="alert">{text}</p>
  }
}
