test "with --seed 31, no reply to the first move is a pass" {
  :wishing(wished) = App.new(31).scene else panic("a game starts with a wish")
  opening = wished.ground.position.rhyme
  for first in opening.moves() {
    chanted = opening.after(first)
    expect chanted.moves().filter(reply => chanted.after(reply).count() == chanted.count()) == []
  }
}
