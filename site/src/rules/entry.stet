// What a list or a GPX file asks for.
import ./grid { Square }
import ./plan { Receiver }

// `receiver` is none if there's no such receiver, and `place` is none if it's off the chart.
pub type Entry =
  | unreadable
  | several_positions(receiver: Receiver?)
  | position(receiver: Receiver?, place: Square?)

pub fn Entry.receiver(self) -> Receiver? {
  match self {
    :unreadable => none
    :several_positions(given) | :position(given, _) => given
  }
}

pub fn Entry.gives(self, receiver: Receiver) -> Bool { @receiver() == receiver }

// The receiver that the digits in a name such as R07 stand for, if there is one.
pub fn receiver_numbered(number: Str) -> Receiver? { Receiver.of(try number.to_int()) }
