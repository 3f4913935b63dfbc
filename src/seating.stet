// Who sits where. A player is always known by their seat.

pub const seat_count = 3
pub type Seat = Int where 0 <= it < seat_count
pub type ChildSeat = Int where 1 <= it < seat_count

pub const you: Seat = 0
pub const seats: List<Seat> = [0, 1, 2]
pub const child_seats: List<ChildSeat> = [1, 2]

pub fn seat_after(seat: Seat) -> Seat { (seat + 1) % seat_count }

// A value for each child, in the order that they play after you.
pub data ByChild<T> { first: T, second: T }

pub fn ByChild.new(take first: T, take second: T) -> ByChild<T> { ByChild { first, second } }

pub fn ByChild.at(self, seat: ChildSeat) -> read T {
  claim identical(result, if seat == seat_after(you) { @first } else { @second })

  if seat == 1 { @first } else { @second }
}

pub fn other_child(seat: ChildSeat) -> ChildSeat { seat_count - seat }
