// A game that's laid out by hand, for tests.
import ../cards { Card, Future }
import ../game { Game }
import ../playground { Playground }
import ../rhyme { Move, Rhyme }
import ../seating { ByChild, ChildSeat, Seat, you }

const dealt: List<Card> = [
  :tinker,
  :castle,
  :dragon,
  :tailor,
  :lighthouse,
  :cat,
  :astronaut,
  :treehouse,
  :snail,
  :pirate,
  :igloo,
  :owl,
  :baker,
  :caravan,
  :whale,
]

pub const hopes = Future { job: :astronaut, home: :treehouse, pet: :dragon }
pub const bets = Future { job: :tinker, home: :castle, pet: :whale }

pub fn ground(first: Seat = 0, your_watcher: ChildSeat = 1) -> Playground {
  Playground.new(dealt, Rhyme.new([:pop, :jelly, :backwards, :turn_around]), first, your_watcher)
}

pub fn new_game(first: Seat = 0, seed: u64 = 1, your_watcher: ChildSeat = 1) -> Game {
  Game.new(ground(first, your_watcher), ByChild(:mina, :alfie), hopes, seed)
}

// Plays to the end, by your first move on your turns and by the children's own on theirs. Returns
// each move, with the game as it was just before it.
pub fn play_through(start: Game) -> List<(Game, Move)> {
  var played = copy start, turns = List<(Game, Move)>()
  while not played.is_over() {
    is_yours = played.ground.to_move == you
    move = if is_yours { played.ground.position.rhyme.moves()[0] } else { played.child_move() }
    turns.push((played, move))
    played.play(move)
  }

  turns
}
