// What a list or a GPX file asks for.
import ./grid { Square }
import ./plan { Receiver }

// `receiver` is none if there's no such receiver, and `place` is none if it's off the chart.
pub type Entry = unreadable | position(receiver: Receiver?, place: Square?)

pub fn Entry.gives(self, receiver: Receiver) -> Bool {
  self is :position(given, _) and given == receiver
}
