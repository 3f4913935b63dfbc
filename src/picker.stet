// Choosing a job, a home and a pet, one kind at a time.
import ./cards { Card, Future, Kind }

pub type Step = pick(number: Int) | pick_at_cursor | move_cursor(rows: Int) | go_back

pub type Picker {
  pub readonly dealt: List<Card>,
  pub readonly picked: List<Card> = [],
  // Each question opens without one, so that an Enter meant for the screen before chooses nothing.
  cursor: Size? = none,
}
  // You pick a job and then a home, each from the circle.
  claim @picked.size < Kind.all.size
  claim every at, card in @picked { card.kind == Kind.all[at] and @dealt.has(card) }
  claim every method { @dealt == old @dealt }
  // The cursor is always on one of the cards on offer.
  claim if @cursor is some(at) { at < cards.of_kind(@dealt, Kind.all[@picked.size]).size }

pub fn Picker.new(dealt: [Card]) -> Picker { Picker { dealt } }

pub fn Picker.kind(self) -> Kind { Kind.all[@picked.size] }
pub fn Picker.options(self) -> List<Card> { cards.of_kind(@dealt, @kind()) }
pub fn Picker.card_at_cursor(self) -> Card? { @options()[try @cursor] }

// Returns all three cards if this step completes them.
pub fn Picker.apply(edit self, step: Step) -> Future? {
  // Only choosing a pet does, and it joins the job and the home that you'd picked.
  spec chosen = match step {
    :pick(number) => (old self).options().get(number - 1)
    :pick_at_cursor => (old self).card_at_cursor()
    :move_cursor(_) | :go_back => none
  }

  claim if chosen is some(card) and card.kind is :pet {
    result is some(future) and future.cards() == old @picked + [card]
  } else {
    result is none
  }

  // A job or a home is picked in the same way, and in no other.
  claim if chosen is some(card) and card.kind is not :pet {
    @picked == old @picked + [card]
  } else if step is :go_back {
    @picked == (old @picked)[..max((old @picked).size - 1, 0)]
  } else {
    @picked == old @picked
  }

  // Only an arrow highlights a card. Going on to a question, or back to one, leaves none.
  claim if @picked != old @picked or step is :go_back {
    @cursor is none
  } else if step is :move_cursor(_) {
    @cursor is not none
  } else {
    @cursor == old @cursor
  }

  match step {
    :pick(number) => return @pick(number)
    :pick_at_cursor => return @pick((try @cursor) + 1)
    :move_cursor(rows) => {
      // A new cursor comes in from above the list if it's moving down, and otherwise from below.
      count = @options().size
      from: Int = @cursor else if rows > 0 { -1 } else { count }
      @cursor = (from + rows).floor_mod(count)
    }
    :go_back => {
      _ = @picked.pop()
      @cursor = none
    }
  }

  none
}

fn Picker.pick(edit self, number: Int) -> Future? {
  card = try @options().get(number - 1)
  if @picked is [job, home] { return Future { job, home, pet: card } }
  @picked.push(card)
  @cursor = none
  none
}
