// How the page puts things.
import ./point { Point }
import ./reading/reading { Flaw }
import ./rules/chart { mooring_depth }
import ./rules/plan { Receiver, Refusal, least_spacing }
import ./rules/preview { Effect }
import ./rules/ranges { Mistake, least_range, most_range }
import ./saves/trouble { Trouble }

pub fn meters(centimeters: Int) -> Text { "{centimeters / 100}.{centimeters % 100 / 10} m" }

// This line runs through both Heron Island and Long Holm, which divide it into three passages.
const narrows_x = 204.0

fn passage_at(y: F64) -> Literal {
  if y < 75.0 { return "through North Gut" }
  if y < 147.0 { "down the main channel" } else { "over the Wade" }
}

// Names a passage by which a thread leaves the estuary. It may nose into others from either end, so
// a crossing that it takes back doesn't count.
pub fn passage(thread: [Point]) -> Text {
  var times_out = Map<Text, Int>()
  for i in 1..thread.size {
    (was_inside, is_inside) = (thread[i - 1].x < narrows_x, thread[i].x < narrows_x)
    if was_inside != is_inside {
      times_out.get_or_insert(passage_at(thread[i].y), 0) += if was_inside { 1 } else { -1 }
    }
  }

  for name, times in times_out {
    if times > 0 { return name }
  }

  panic("a thread runs from the river to the sea")
}

pub fn obstacle(reason: Refusal) -> Text {
  match reason {
    :off_chart => "Off the chart"
    :on(:land) => "Land"
    :on(:drying_ground) => "Drying ground"
    :on(:shipping_lane) => "Shipping lane"
    :on(:shallows) => "Too shallow"
    :too_close_to(other) => "Too close to {other}"
  }
}

fn why(reason: Refusal) -> Text {
  match reason {
    :off_chart => "That's off the chart."
    :on(:land) => "That's dry land."
    :on(:drying_ground) => "That ground dries at low water."
    :on(:shipping_lane) => "Moorings aren't allowed in the shipping lane."
    :on(:shallows) => "There's less than {meters(mooring_depth)} there at low water."
    :too_close_to(other) => "It would foul mooring {other}, less than {least_spacing} m away."
  }
}

pub fn refusal(receiver: Receiver, reason: Refusal, is_aboard: Bool) -> Text {
  back = if is_aboard { "on the boat" } else { "where it was" }
  "{why(reason)} Receiver {receiver} is back {back}."
}

pub fn mistake_in_ranges(mistake: Mistake) -> Text {
  reason = match mistake {
    :not_a_range(weather) => "The {weather.name} range must be a whole number of meters, from {least_range} to {most_range}."
    :out_of_order(fairer, worse) =>
      "The {worse.name} range can't be longer than the {fairer.name} one."
  }

  "{reason} No range has changed."
}

pub fn effect(of_entry: Effect) -> Text {
  match of_entry {
    :moves(distance) => "Moves {distance} m."
    :from_boat => "Comes from the boat."
    :problem(:unreadable) => "This can't be read."
    :problem(:several_positions) => "This line has more than one position."
    :problem(:no_such_receiver) => "There's no such receiver."
    :problem(:repeated(receiver)) => "An earlier entry gave receiver {receiver}."
    :problem(:refused(reason)) => why(reason)
  }
}

pub fn flaw(reason: Flaw) -> Text {
  match reason {
    :too_large => "This text is over 1 MB, which is too much to read."
    :malformed => "This GPX is cut short or malformed, so none of it can be used."
  }
}

pub fn skipped_waypoints(count: Int) -> Text {
  "{count.with_noun("waypoint was", "waypoints were")} skipped, for not having a name like R07."
}

pub fn coming_aboard(receivers: [Receiver]) -> Text {
  if receivers.is_empty() { return "No receiver would come aboard." }
  "{named(receivers)} would come aboard."
}

// As in "Receiver 4" or "Receivers 1, 3 and 4".
fn named(receivers: [Receiver]) -> Text {
  last = receivers[receivers.size - 1]
  others = receivers[..receivers.size - 1].map(it => "{it}").join(", ")
  if others.is_empty() { "Receiver {last}" } else { "Receivers {others} and {last}" }
}

pub fn notice(trouble: Trouble) -> Text {
  match trouble {
    :plan_unreadable => "The saved plan couldn't be read. Your next change will replace it."
    :left_out(too_shallow, damaged) => left_out(too_shallow, damaged)
    :plan_unsaved => "This plan couldn't be saved, so a reload would lose your changes."
    :ranges_unusable => "The saved ranges couldn't be used, so the usual ones apply. Press Ranges to enter yours again."
  }
}

// Says which moorings of a saved plan aren't on the chart.
fn left_out(too_shallow: [Receiver], damaged: Int) -> Text {
  var sentences = List<Text>()
  if not too_shallow.is_empty() {
    (are, their) = if too_shallow.size == 1 { ("is", "its") } else { ("are", "their") }
    sentences.push(
      "{named(too_shallow)} {are} back on the boat, because {their} water was too shallow."
    )
  }

  if damaged > 0 {
    moorings = damaged.with_noun("mooring", "moorings")
    sentences.push("The saved plan was damaged, and {moorings} couldn't be put back.")
  }

  sentences.join(" ")
}
