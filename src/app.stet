// The program's state: who you're playing with, and how far you've got.
import random { Rng }
import ./cards { Future }
import ./children { Child }
import ./game { Game, Playmates, you }
import ./playground
import ./round { Round }
import ./wish { Wish }

pub type Scene = wishing(Wish) | playing(Round)

pub type App { pub scene: Scene, pub readonly playmates: Playmates, rng: Rng }

pub fn App.new(seed: u64) -> App {
  var rng = random.new(seed)
  playmates = rng.sample(Child.all, 2)
  scene = Scene.wishing(Wish.new(playground.deal(edit rng, you)))
  App { scene, playmates: [playmates[0], playmates[1]], rng }
}

pub fn App.start_game(edit self, hopes: Future) {
  :wishing(wished) = @scene else panic("a game starts with a wish")
  @scene = :playing(Round.new(Game.new(wished.ground, @playmates, hopes, @rng.next())))
}
