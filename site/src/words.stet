// How the page puts things.
import ./point { Point }
import ./rules/chart { mooring_depth }
import ./rules/plan { Receiver, Refusal, least_spacing }

pub fn meters(centimeters: Int) -> Text { "{centimeters / 100}.{centimeters % 100 / 10} m" }

// This line runs through both Heron Island and Long Holm, which divide it into three passages.
const narrows_x = 204.0

fn passage_at(y: F64) -> Literal {
  if y < 75.0 { return "through North Gut" }
  if y < 147.0 { "down the main channel" } else { "over the Wade" }
}

// Names a passage by which a thread leaves the estuary. It may nose into others from either end, so
// a crossing that it takes back doesn't count.
pub fn passage(thread: [Point]) -> Text {
  var times_out = Map<Text, Int>()
  for i in 1..thread.size {
    (was_inside, is_inside) = (thread[i - 1].x < narrows_x, thread[i].x < narrows_x)
    if was_inside != is_inside {
      times_out.get_or_insert(passage_at(thread[i].y), 0) += if was_inside { 1 } else { -1 }
    }
  }

  for name, times in times_out {
    if times > 0 { return name }
  }

  panic("a thread runs from the river to the sea")
}

pub fn obstacle(reason: Refusal) -> Text {
  match reason {
    :off_chart => "Off the chart"
    :on(:land) => "Land"
    :on(:drying_ground) => "Drying ground"
    :on(:shipping_lane) => "Shipping lane"
    :on(:shallows) => "Too shallow"
    :too_close_to(other) => "Too close to {other}"
  }
}

pub fn refusal(receiver: Receiver, reason: Refusal, is_aboard: Bool) -> Text {
  why = match reason {
    :off_chart => "That's off the chart."
    :on(:land) => "That's dry land."
    :on(:drying_ground) => "That ground dries at low water."
    :on(:shipping_lane) => "Moorings aren't allowed in the shipping lane."
    :on(:shallows) => "There's less than {meters(mooring_depth)} there at low water."
    :too_close_to(other) => "It would foul mooring {other}, less than {least_spacing} m away."
  }

  back = if is_aboard { "on the boat" } else { "where it was" }
  "{why} Receiver {receiver} is back {back}."
}

// Says which moorings of a saved plan aren't on the chart.
pub fn left_out(too_shallow: [Receiver], damaged: Int) -> Text {
  var sentences = List<Text>()
  if too_shallow.last() is some(last) {
    others = too_shallow[..too_shallow.size - 1].map(it => "{it}").join(", ")
    sentences.push(
      if others.is_empty() {
        "Receiver {last} is back on the boat, because its water was too shallow."
      } else {
        "Receivers {others} and {last} are back on the boat, because their water was too shallow."
      }
    )
  }

  if damaged > 0 {
    moorings = damaged.with_noun("mooring", "moorings")
    sentences.push("The saved plan was damaged, and {moorings} couldn't be put back.")
  }

  sentences.join(" ")
}
