// The rhyme, and the ways that a turn can change it.
import random { Rng }
import ./circle { Count }

// A slash comes between one beat and the next.
pub table Phrase | beats: u8 | reverses: Bool | chant: Str {
  tinker_tailor  | 4         | false          | "tin/ker, /tai/lor"
  astronaut      | 3         | false          | "as/tro/naut"
  pop            | 1         | false          | "pop!"
  splash         | 1         | false          | "splash!"
  boo            | 1         | false          | "boo!"
  hopscotch      | 2         | false          | "hop/scotch"
  plum_stone     | 2         | false          | "plum /stone"
  jam_tart       | 2         | false          | "jam /tart"
  jelly          | 5         | false          | "jel/ly /on /a /plate"
  penny          | 5         | false          | "pen/ny /in /the /well"
  buckle         | 6         | false          | "one, /two, /buck/le /my /shoe"
  mustard        | 6         | false          | "salt, /mus/tard, /vin/e/gar"
  backwards      | 2         | true           | "back/wards!"
  turn_around    | 3         | true           | "turn /a/round"
  widdershins    | 3         | true           | "wid/der/shins"
  topsy_turvy    | 4         | true           | "top/sy-/tur/vy"
  back_again     | 5         | true           | "back /the /way /we /came"
}

pub fn Phrase.syllables(self) -> List<Text> { @chant.split('/').map(syllable => "{syllable}") }
pub fn Phrase.words(self) -> Text { @syllables().join("") }

const misfits = Phrase.all.filter(phrase => phrase.syllables().size != phrase.beats)

// Every phrase is chanted in as many beats as it counts for.
pub proof fn beats_are_syllables() { claim misfits.is_empty() }

// Returns what a phrase does to a count.
spec fn Phrase.effect(self) -> (Int, Bool) { (@beats, @reverses) }

pub type Move = add(Phrase) | remove(Phrase) | swap(line: Phrase, spare: Phrase)

// The lines are chanted, and the spares lie face up for anyone to use.
pub type Rhyme { pub readonly lines: List<Phrase>, pub readonly spares: List<Phrase> }
  // There's always something to chant, and some way to change it.
  claim @lines.size >= 1 and @lines.size + @spares.size >= 2
  // No two phrases count alike, or swapping them would be a way to pass.
  claim (@lines + @spares).all_distinct(phrase => phrase.effect())

const opening_lines: List<Phrase> = [:tinker_tailor, :astronaut]

pub fn Rhyme.new(spares: [Phrase]) -> Rhyme {
  proved require (opening_lines + spares).all_distinct(phrase => phrase.effect())

  Rhyme { lines: opening_lines, spares: copy spares }
}

// The spares are a short phrase, a long one and two that reverse, so that moves land far apart.
pub fn deal(edit rng: Rng) -> Rhyme {
  claim result.lines.size + result.spares.size == 6

  short = draw(edit rng, phrase => not phrase.reverses and phrase.beats <= 2)
  long = draw(edit rng, phrase => not phrase.reverses and phrase.beats >= 5)
  reversing = draw(edit rng, phrase => phrase.reverses)
  other_reversing = draw(edit rng, phrase => phrase.reverses and phrase.beats != reversing.beats)
  Rhyme.new([short, long, reversing, other_reversing])
}

fn draw(edit rng: Rng, fits: fn(Phrase) -> Bool) -> Phrase {
  rng.choice(Phrase.all.filter(fits)) else panic("there are phrases of every sort")
}

pub fn Rhyme.count(self) -> Count {
  // Every line's beats are counted, and each line that reverses turns the whole count round.
  claim result.beats == @lines.sum(line => Int(line.beats))
  claim (result.direction is :clockwise) == (@lines.count(line => line.reverses) % 2 == 0)

  is_reversed = @lines.count(line => line.reverses) % 2 == 1
  Count {
    beats: @lines.sum(line => Int(line.beats)),
    direction: if is_reversed { :anticlockwise } else { :clockwise },
  }
}

// A move changes the count by just the phrases that it names, whatever else is in the rhyme.
pub proof fn a_phrase_always_counts_the_same(rhyme: Rhyme, move: Move) {
  require rhyme.allows(move)

  spec before = rhyme.count()
  spec after = rhyme.after(move).count()
  spec is_turned = after.direction != before.direction
  claim match move {
    :add(spare) => after.beats == before.beats + spare.beats and is_turned == spare.reverses
    :remove(line) => after.beats == before.beats - line.beats and is_turned == line.reverses
    :swap(line, spare) => after.beats == before.beats - line.beats + spare.beats
      and is_turned == (line.reverses != spare.reverses)
  }

  spec lines = rhyme.after(move).lines
  match move {
    :add(spare) => same_count(lines, rhyme.lines + [spare])
    :remove(line) => same_count(lines + [line], rhyme.lines)
    :swap(line, spare) => same_count(lines + [line], rhyme.lines + [spare])
  }
}

// Every move changes the rhyme's length or its direction.
pub proof fn nobody_can_pass(rhyme: Rhyme, move: Move) {
  require rhyme.allows(move)

  claim rhyme.after(move).count() != rhyme.count()

  a_phrase_always_counts_the_same(rhyme, move)
}

proof fn same_count(lines: [Phrase], shuffled: [Phrase]) {
  require is_permutation(lines, shuffled)

  claim lines.sum(line => Int(line.beats)) == shuffled.sum(line => Int(line.beats))
  claim lines.count(line => line.reverses) == shuffled.count(line => line.reverses)
}

pub fn Rhyme.allows(self, move: Move) -> Bool {
  match move {
    :add(spare) => @spares.has(spare)
    :remove(line) => @lines.has(line) and @lines.size > 1
    :swap(line, spare) => @lines.has(line) and @spares.has(spare)
  }
}

pub fn Rhyme.moves(self) -> List<Move> {
  // Nobody is ever stuck.
  claim result.size > 0

  // It lists every move that's allowed, and no other.
  claim every move in result { @allows(move) }
  claim every move: Move {
    if @allows(move) { result.has(move) }
  }

  // The only thing that you can't do with the phrases on show is to remove the last line.
  claim every spare in @spares { result.has(:add(spare)) }
  claim every line in @lines {
    result.has(:remove(line)) == (@lines.size > 1)
      and every spare in @spares { result.has(:swap(line, spare)) }
  }

  var moves = @spares.map(spare => Move.add(spare))
  if @lines.size > 1 { moves += @lines.map(line => Move.remove(line)) }
  for line in @lines { moves += @spares.map(spare => Move.swap(line, spare)) }
  moves
}

pub fn Rhyme.after(self, move: Move) -> Rhyme {
  require @allows(move)

  // No phrase is lost or made up, and only those that the move names go in or out.
  claim is_permutation(result.lines + result.spares, @lines + @spares)
  claim match move {
    :add(spare) => result.lines == @lines + [spare]
    :remove(line) => is_permutation(result.lines + [line], @lines)
    :swap(line, spare) => is_permutation(result.lines + [line], @lines + [spare])
  }

  var lines = copy @lines, spares = copy @spares
  match move {
    :add(spare) => lines.push(spares.remove(place_of(spare, @spares)))
    :remove(line) => spares.push(lines.remove(place_of(line, @lines)))
    :swap(line, spare) => {
      lines[place_of(line, @lines)] = spare
      spares[place_of(spare, @spares)] = line
    }
  }

  Rhyme { lines, spares }
}

fn place_of(phrase: Phrase, phrases: [Phrase]) -> Size {
  phrases.find(phrase) else panic("a move that's allowed names phrases that are there")
}
