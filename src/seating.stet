// Who sits where, and who watches whom. A player is always known by their seat.

pub const seat_count = 3
pub type Seat = Int where 0 <= it < seat_count
pub type ChildSeat = Int where 1 <= it < seat_count

pub const you: Seat = 0
pub const seats: List<Seat> = [0, 1, 2]
pub const child_seats: List<ChildSeat> = [1, 2]

pub fn seat_after(seat: Seat) -> Seat { (seat + 1) % seat_count }

// A value for each child, in the order that they play after you.
pub data ByChild<T> { first: T, second: T }

pub fn ByChild.new(take first: T, take second: T) -> ByChild<T> { ByChild { first, second } }

pub fn ByChild.at(self, seat: ChildSeat) -> read T {
  claim identical(result, if seat == seat_after(you) { @first } else { @second })

  if seat == 1 { @first } else { @second }
}

// The three players watch each other in a ring, so your watcher settles the other two.
pub data Watchers { yours: ChildSeat }

pub fn Watchers.child_you_watch(self) -> ChildSeat { seat_count - @yours }

pub fn Watchers.watcher_of(self, seat: Seat) -> Seat {
  // Nobody watches themselves. You watch the child who isn't watching you, and nobody else.
  claim result != seat
  claim if seat == you { result == @yours }
  claim (result == you) == (seat != you and seat != @yours)

  if seat == you { return @yours }
  if seat == @yours { @child_you_watch() } else { you }
}

pub fn Watchers.watched_by(self, watcher: Seat) -> Seat {
  // Everyone watches exactly one player.
  claim every seat: Seat { (@watcher_of(seat) == watcher) == (seat == result) }

  if watcher == you { return @child_you_watch() }
  if watcher == @yours { you } else { @yours }
}
