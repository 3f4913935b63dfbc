import ./children { Child }
import ./helpers/fixtures
import ./odds

fn dealt_game(seed: Int) -> Game {
  var rng = random.new(seed)
  ground = playground.deal(edit rng, seed % seating.seat_count, 1 + seed % 2)
  futures = cards.futures(ground.dealt)
  hopes = futures[rng.below(futures.size)]
  playmates = rng.sample(Child.all, 2)
  Game.new(ground, ByChild(playmates[0], playmates[1]), hopes, rng.next())
}

// A careless player picks any move, and a cagey one any that spares their hopes. An eager one
// always does what's best for their hopes. A bluffer spares their hopes, but fusses over decoys for
// the first half of the game. A wary one weighs what a move gains against what it gives away.
type Manner = careless | cagey | eager | bluffing | wary

fn decoys(game: Game) -> Future {
  others = game.ground.dealt.filter(card => not game.your_hopes.has(card))
  cards.futures(others)[0]
}

fn your_move(game: Game, manner: Manner, edit rng: random.Rng) -> Move {
  position = game.ground.position
  var moves = position.rhyme.moves()
  rng.shuffle(edit moves)
  best = moves.max_by(move => match manner {
    :careless => 0.0
    :cagey => if game.your_hopes.has(position.landing(move)) { 0.0 } else { 1.0 }
    :bluffing if game.your_hopes.has(position.landing(move)) => -1.0
    :bluffing => odds.survival(position.after(move))
      .total(if game.ground.turns.size < 6 { decoys(game) } else { game.your_hopes })
    :wary if game.your_hopes.has(position.landing(move)) => -9.0
    :wary => odds.survival(position.after(move)).total(game.your_hopes) - 0.5 * exposure(game, move)
    :eager => odds.survival(position.after(move)).total(game.your_hopes)
  })

  best else panic("there's always a move")
}

// Returns how well Mina would know your hopes after this move.
fn exposure(game: Game, move: Move) -> F64 {
  var ground = copy game.ground
  ground.play(move)
  Child.mina.belief(ground, you).total(game.your_hopes)
}

fn played(seed: Int, manner: Manner) -> Game {
  var game = dealt_game(seed), rng = random.stream(seed, 1)
  while not game.is_over() {
    expect game.outcome(fixtures.bets) is none
    game.play(
      if game.ground.to_move == you { your_move(game, manner, edit rng) } else { game.child_move() }
    )
  }

  game
}

data Record { stars: Int = 0, wins: Int = 0, hopes_guessed: Int = 0 }

// Stars and guesses are out of 300, and chance alone would give 60.
fn hundred_games(manner: Manner) -> Record {
  var record = Record {}
  for seed in 0..100 {
    game = played(seed, manner)
    outcome = game.outcome(fixtures.bets) else panic("the game is over")
    record.stars += outcome.stars(you)
    record.wins += Int(outcome.winners().has(you))
    belief = Child.mina.belief(game.ground, you)
    record.hopes_guessed += game.your_hopes.cards().count(hope => {
      cards.of_kind(game.ground.dealt, hope.kind).max_by(card => belief.chance(card)) == hope
    })
  }

  record
}

test "careless counts earn few stars, and give nothing away" {
  record = hundred_games(:careless)
  expect record.stars < 80 and record.hopes_guessed < 80
}

test "eager counts earn more stars, but give your hopes away" {
  record = hundred_games(:eager)
  expect record.stars > 80 and record.hopes_guessed > 180
}

test "cagey counts earn more stars too, and keep most of your hopes hidden" {
  record = hundred_games(:cagey)
  expect record.stars > 80 and record.hopes_guessed < 120
}

test "fussing over decoys fools the children" {
  record = hundred_games(:bluffing)
  expect record.stars > 80 and record.hopes_guessed < 150
}

test "minding what you give away wins more games than eagerness" {
  set_time_limit(120s)
  expect hundred_games(:wary).wins > hundred_games(:eager).wins
}

test "the same counts get the same replies, whatever you hope for" (seed: u16) {
  first = played(seed, :careless)
  other_hopes = cards.futures(first.ground.dealt)[seed % 125]
  var game = Game { ..dealt_game(seed), your_hopes: other_hopes }
  for turn in first.ground.turns {
    if turn.seat != you { expect game.child_move() == turn.move }
    game.play(turn.move)
  }
}

test "a spiteful child goes for what you seem to want more often than a mild one does" {
  var by_alfie = 0, by_poppy = 0
  for seed in 0..50 {
    var game = dealt_game(seed)
    for turn in played(seed, :eager).ground.turns {
      if turn.seat == 1 {
        by_alfie += Int(would_spoil(:alfie, game))
        by_poppy += Int(would_spoil(:poppy, game))
      }

      game.play(turn.move)
    }
  }

  expect by_alfie > by_poppy
}

fn would_spoil(child: Child, game: Game) -> Bool {
  move = Game { ..game, playmates: ByChild(child, child) }.child_move()
  game.your_hopes.has(game.ground.position.landing(move))
}

test "each child is scored on the hopes that they protected" (seed: u16) {
  game = played(seed, :careless)
  outcome = game.outcome(fixtures.bets) else panic("the game is over")
  expect outcome.hopes[you] == game.your_hopes
  for turn in game.ground.turns.filter(turn => turn.seat != you) {
    own = outcome.hopes[turn.seat]
    expect not own.has(turn.knocked_out()) or turn.before.reach().all(card => own.has(card))
  }
}

test "a child still moves when every count would cost them a hope" {
  ground = Playground.new([:tinker, :spy, :tailor, :boot, :owl, :cat], rhyme.Rhyme.new([]), 1, 1)
  expect ground.position.reach() == [:tailor, :owl]
  var fancies = random.new(1)
  move = Child.mina.choose(ground, Future { job: :tailor, home: :boot, pet: :owl }, edit fancies)
  expect ground.position.allows(move)
}
