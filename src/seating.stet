// Who sits where. A player is always known by their seat.

pub const seat_count = 3
pub type Seat = Int where 0 <= it < seat_count
pub type ChildSeat = Int where 1 <= it < seat_count

pub const you: Seat = 0
pub const seats: List<Seat> = [0, 1, 2]

pub fn seat_after(seat: Seat) -> Seat { (seat + 1) % seat_count }

pub fn other_child(seat: ChildSeat) -> ChildSeat { seat_count - seat }
