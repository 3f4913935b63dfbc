// The program's state: who you're playing with, and how far you've got.
import random { Rng }
import ./cards { Future }
import ./children { Child, Playmates }
import ./game { Game }
import ./outcome { Outcome }
import ./playground
import ./round { Round }
import ./rules { Topic }
import ./seating { ByChild, ChildSeat, seat_after, you }
import ./wish { Wish }

pub type Scene = wishing(Wish) | playing(Round)

pub type App {
  pub scene: Scene,
  pub open_rules: Topic? = :playing,
  pub is_leaving: Bool = false,
  // The number of the count that you're looking back at.
  pub readonly recalled_count: Size? = none,
  pub readonly playmates: Playmates,
  earlier: List<Outcome> = [],
  rng: Rng,
}

// The children take turns at watching you, starting with the one who plays just after you.
fn your_watcher(games_finished: Size) -> ChildSeat { 1 + games_finished % 2 }

pub fn App.new(seed: u64) -> App {
  claim result.scene is :wishing(first) and first.ground.to_move == you
  claim result.scene is :wishing(first) and first.ground.watchers.yours == seat_after(you)
  claim result.outcomes().is_empty()

  var rng = random.new(seed)
  playmates = rng.sample(Child.all, 2)
  scene = Scene.wishing(Wish.new(playground.deal(edit rng, you, your_watcher(0))))
  App { scene, playmates: ByChild(playmates[0], playmates[1]), rng }
}

pub fn App.start_game(edit self, hopes: Future) {
  // You play for what you chose, with the cards and the children that you were shown.
  claim old @scene is :wishing(shown)
    and @scene is :playing(current)
    and current.game.your_hopes == hopes
    and current.game.ground == shown.ground
    and current.game.playmates == @playmates
  claim @earlier == old @earlier

  :wishing(wished) = @scene else panic("a game starts with a wish")
  @scene = :playing(Round.new(Game.new(wished.ground, @playmates, hopes, @rng.next())))
}

// Your choice of hopes changes nothing else about a game, such as the children's hopes or fancies.
// A Wish remembers your picks and your cursor, so the two games start from different ones.
pub fn wishing_tells_nothing(
  app: App,
  hopes: Future,
  other_wish: Wish,
  other_hopes: Future,
) -> ProofOnly<Bool> {
  require app.scene is :wishing(wished) and wished.ground == other_wish.ground

  claim result

  var first = copy app, second = App { ..app, scene: :wishing(other_wish) }
  first.start_game(hopes)
  second.start_game(other_hopes)
  proof_only(
    first.scene is :playing(one)
      and second.scene is :playing(other)
      and one.game.is_same_but_for_your_hopes(other.game)
      and first.rng == second.rng
  )
}

pub fn App.is_mid_game(self) -> Bool {
  @scene is :playing(current) and current.stage is not :over(_)
}

// Returns whether the two agree on this game, on those before it and on the deals to come.
pub spec fn App.has_same_games(self, other: App) -> Bool {
  identical(@scene, other.scene)
    and @playmates == other.playmates
    and @earlier == other.earlier
    and @rng == other.rng
}

pub fn App.counts_finished(self) -> Size {
  if @scene is :playing(current) { current.game.ground.turns.size } else { 0 }
}

// Shows the count with this number, if it has finished.
pub fn App.look_back(edit self, number: Int) {
  if 1 <= number <= @counts_finished() { @recalled_count = number }
}

pub fn App.stop_looking_back(edit self) { @recalled_count = none }

// Returns how each game has ended, including this one if your bets are locked.
pub fn App.outcomes(self) -> List<Outcome> {
  claim if @scene is :playing(current) and current.stage is :over(_) {
    result.size == @earlier.size + 1 and result.last() == current.outcome()
  } else {
    result.size == @earlier.size
  }

  claim @earlier.is_prefix_of(result)

  if @scene is :playing(current) and current.outcome() is some(latest) {
    @earlier + [latest]
  } else {
    @earlier
  }
}

pub fn App.fortunes(self) -> List<Future> {
  // A fortune is yours from the last count, whether or not you stay to bet.
  claim if @scene is :playing(current) and current.game.is_over() {
    result.size == @earlier.size + 1 and result.last() == current.position().circle.fortune()
  } else {
    result.size == @earlier.size
  }

  claim every at, outcome in @earlier { result[at] == outcome.fortune }

  var fortunes = @earlier.map(outcome => outcome.fortune)
  if @scene is :playing(current) and current.game.is_over() {
    fortunes.push(current.position().circle.fortune())
  }

  fortunes
}

// Whoever counts last has an edge, so the players take it in turns to go first.
pub fn App.deal_again(edit self) {
  require not @is_mid_game()

  // No finished game is forgotten, or counted twice.
  claim @outcomes() == (old self).outcomes()
  claim @scene is :wishing(next) and next.ground.to_move == @outcomes().size % 3

  // The child after you watches you in each odd-numbered game, and in no other.
  spec game_number = (old self).outcomes().size + 1
  claim @scene is :wishing(next)
    and (next.ground.watchers.yours == seat_after(you)) == (game_number % 2 == 1)

  @earlier = @outcomes()
  first = @earlier.size % seating.seat_count
  @scene = :wishing(Wish.new(playground.deal(edit @rng, first, your_watcher(@earlier.size))))
}
