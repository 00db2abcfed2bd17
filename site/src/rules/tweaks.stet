// The changes that can be made to one order of a dish.
import ./kitchen { Id }

// The stand-in takes the place of a line, in the dish whose recipe has that line.
pub data Swap { dish: Id, line: Id, stand_in: Id }

// A garnish is left off wherever the plate has it as one.
pub type Tweak = leave_off(Id) | swap(Swap)

// What it takes off the plate.
pub fn Tweak.line(self) -> Id {
  match self {
    :leave_off(garnish) => garnish
    :swap(swap) => swap.line
  }
}

pub fn Tweak.is_swap(self) -> Bool { self is :swap(_) }

pub fn Tweak.as_swap(self) -> Swap? {
  if self is :swap(swap) { swap } else { none }
}
