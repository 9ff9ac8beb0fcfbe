// What the controller can try on a day.
import ./day { FlightNumber, Name, Role }
import ./trades { Refusal }

// `hold` makes a flight wait for connecting passengers, or with `is_held: false` releases it.
// Saved scenarios have their moves in this form, so it has to stay. Use `kind` to tell them apart.
pub type Move =
  | hold(inbound: FlightNumber, outbound: FlightNumber, is_held: Bool)
  | swap(flight: FlightNumber, tail: Name)
  | swap_crew(flight: FlightNumber, crew: Name)

// These are in the order that they're played.
pub type Kind = release | hold | swap

pub fn Move.kind(self) -> Kind {
  // Other claims are worded in this, so it's pinned by its own.
  claim (result is :release) == (self is :hold(_, _, false))
  claim (result is :hold) == (self is :hold(_, _, true))

  match self {
    :hold(_, _, is_held) => if is_held { :hold } else { :release }
    :swap(_, _) | :swap_crew(_, _) => :swap
  }
}

// A swap of either role, which gives a flight to another worker.
pub data Swap { role: Role, flight: FlightNumber, worker: Name }

pub fn Move.as_swap(self) -> Swap? {
  claim match result {
    some(swap) => swap.as_move() == self
    none => @kind() is not :swap
  }

  match self {
    :hold(_, _, _) => none
    :swap(flight, worker) => Swap { role: :aircraft, flight, worker }
    :swap_crew(flight, worker) => Swap { role: :crew, flight, worker }
  }
}

pub fn Swap.as_move(self) -> Move {
  match @role {
    :aircraft => :swap(@flight, @worker)
    :crew => :swap_crew(@flight, @worker)
  }
}

// Why a move can't be made. A hold is a `deadlock` if it would leave a flight waiting for itself.
pub type Obstacle =
  | gone
  | deadlock(inbound: FlightNumber, outbound: FlightNumber)
  | refused(Refusal)
