// What an onlooker could see of a round. Nobody's hopes are here, so a screen that's drawn from it
// can't give them away.
import ./cards { Future }
import ./children { Playmates }
import ./picker { Picker }
import ./playground { Playground, Position, Turn }
import ./rhyme { Move, Phrase }
import ./seating { ChildSeat, seat_count, you }

// The phrases that you've picked. A line alone is removed, a spare is added, and both are swapped.
pub data Selection { line: Phrase? = none, spare: Phrase? = none }

pub fn selection_for(move: Move) -> Selection {
  match move {
    :add(spare) => Selection { spare }
    :remove(line) => Selection { line }
    :swap(line, spare) => Selection { line, spare }
  }
}

fn Selection.move(self) -> Move? {
  match (@line, @spare) {
    (some(line), some(spare)) => :swap(line, spare)
    (some(line), none) => :remove(line)
    (none, some(spare)) => :add(spare)
    (none, none) => none
  }
}

pub type Stage =
  | choosing(Selection)
  // The move isn't played until its last beat has been chanted.
  | chanting(move: Move, beats_said: Size)
  | counted(Turn)
  | betting(Picker)
  | over(bets: Future)

// Returns the move that you've picked, if it's your turn and that move is allowed.
pub fn Stage.proposal(self, position: Position) -> Move? {
  // Picking the phrases of an allowed move proposes it, and nothing else does.
  claim every move: Move {
    (result == move) == (self == :choosing(selection_for(move)) and position.allows(move))
  }

  :choosing(selection) = self else return none
  move = try selection.move()
  if position.allows(move) { move } else { none }
}

pub data Sight { ground: Playground, playmates: Playmates, stage: Stage }

pub fn Sight.proposal(self) -> Move? { @stage.proposal(@ground.position) }

// Returns the players' names, by seat.
pub fn Sight.names(self) -> List<Text> {
  claim result.size == seat_count and result[you] == "You"
  claim every seat: ChildSeat { result[seat] == @playmates.at(seat).title }

  children.player_names(@playmates)
}
