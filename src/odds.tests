import random
import ./cards { Kind }
import ./circle { Circle }
import ./rhyme { Rhyme }

const keenness = 14.0

// With no spares there are two moves, which land on the third card and the fourth.
const dealt: List<Card> = [:tinker, :castle, :tailor, :spy, :boot, :owl]

fn two_way_choice() -> Position { Position { circle: Circle.new(dealt), rhyme: Rhyme.new([]) } }

fn is_close(a: F64, b: F64) -> Bool { (a - b).abs() < 1e-9 }

test "a card that's out of reach is likelier to survive, and the last of a kind is sure to" {
  odds = survival(two_way_choice())
  expect odds.chance(:tinker) == 0.5 and odds.chance(:spy) == 0.25
  expect odds.chance(:owl) == 1.0 and odds.chance(:igloo) == 0.0
}

test "before anyone has counted, every hope is as likely as its rivals" {
  odds = hopes(dealt, [], keenness)
  expect is_close(odds.chance(each(Card.tinker, Card.tailor, Card.spy)), 1.0 / 3.0)
  expect odds.chance(:boot) == 0.5 and odds.chance(:dragon) == 0.0
}

test "a count points to the card that it spared, and then to one that it sheltered" {
  turn = Turn { seat: 0, before: two_way_choice(), move: :remove(:astronaut) }
  expect turn.knocked_out() == :spy
  odds = hopes(dealt, [turn], keenness)
  expect odds.chance(:tailor) > 0.5 and odds.chance(:spy) < 0.05

  expect not turn.before.after(turn.move).reach().has(:tinker)
  expect turn.before.after(:remove(:tinker_tailor)).reach().has(:tinker)
  expect odds.chance(:tinker) > 0.4
}

test "however oddly someone plays, the chances for each kind add up to one" (seed: u32) {
  var rng = random.new(seed)
  var ground = playground.deal(edit rng, 0, 1)
  while not ground.position.circle.is_settled() {
    moves = ground.position.rhyme.moves()
    ground.play(moves[rng.below(moves.size)])
  }

  turns = ground.turns_by(2)
  for odds in turns.map(turn => survival(turn.before)) + [hopes(ground.dealt, turns, keenness)] {
    for kind in Kind.all {
      expect is_close(cards.of_kind(ground.dealt, kind).sum(card => odds.chance(card)), 1.0)
    }
  }
}
