// A game that's laid out by hand, for tests.
import ../cards { Card, Future }
import ../game { Game }
import ../playground { ChildSeat, Playground, Seat }
import ../rhyme { Rhyme }

const dealt: List<Card> = [
  :tinker,
  :castle,
  :dragon,
  :tailor,
  :lighthouse,
  :cat,
  :astronaut,
  :treehouse,
  :snail,
  :pirate,
  :igloo,
  :owl,
  :baker,
  :caravan,
  :whale,
]

pub const hopes = Future { job: :astronaut, home: :treehouse, pet: :dragon }
pub const bets = Future { job: :tinker, home: :castle, pet: :whale }

pub fn ground(first: Seat = 0, your_watcher: ChildSeat = 1) -> Playground {
  Playground.new(dealt, Rhyme.new([:pop, :jelly, :backwards, :turn_around]), first, your_watcher)
}

pub fn new_game(first: Seat = 0, seed: u64 = 1, your_watcher: ChildSeat = 1) -> Game {
  Game.new(ground(first, your_watcher), [:mina, :alfie], hopes, seed)
}
