// The deck of jobs, homes and pets.

pub type Kind = job | home | pet

pub table Card | kind: Kind | title: Str {
  tinker       | :job       | "Tinker"
  tailor       | :job       | "Tailor"
  astronaut    | :job       | "Astronaut"
  pirate       | :job       | "Pirate"
  baker        | :job       | "Baker"
  wizard       | :job       | "Wizard"
  spy          | :job       | "Spy"
  castle       | :home      | "Castle"
  lighthouse   | :home      | "Lighthouse"
  treehouse    | :home      | "Treehouse"
  igloo        | :home      | "Igloo"
  caravan      | :home      | "Caravan"
  submarine    | :home      | "Submarine"
  boot         | :home      | "Old Boot"
  dragon       | :pet       | "Dragon"
  cat          | :pet       | "Cat"
  snail        | :pet       | "Snail"
  owl          | :pet       | "Owl"
  whale        | :pet       | "Whale"
  goose        | :pet       | "Goose"
  frog         | :pet       | "Frog"
}

pub fn of_kind(cards: [Card], kind: Kind) -> List<Card> { cards.filter(card => card.kind == kind) }

// One card of each kind: what a player hopes for, or what's left at the end.
pub data Future { job: Card, home: Card, pet: Card }
  where job.kind == :job and home.kind == :home and pet.kind == :pet

pub fn Future.cards(self) -> List<Card> { [@job, @home, @pet] }

pub fn Future.has(self, card: Card) -> Bool {
  claim result == @cards().has(card)

  card == @job or card == @home or card == @pet
}

// Returns every future that these cards can make.
pub fn futures(cards: [Card]) -> List<Future> {
  var all = List<Future>()
  for job in of_kind(cards, :job) {
    for home in of_kind(cards, :home) {
      for pet in of_kind(cards, :pet) { all.push(Future { job, home, pet }) }
    }
  }

  all
}

expect futures([:cat, :spy, :igloo, :owl]).map(future => future.cards())
  == [[:spy, :igloo, :cat], [:spy, :igloo, :owl]]
