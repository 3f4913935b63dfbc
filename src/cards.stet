// The deck of jobs, homes and pets.

pub type Kind = job | home | pet

pub table Card | kind: Kind | title: Str {
  tinker       | :job       | "Tinker"
  tailor       | :job       | "Tailor"
  astronaut    | :job       | "Astronaut"
  pirate       | :job       | "Pirate"
  baker        | :job       | "Baker"
  wizard       | :job       | "Wizard"
  spy          | :job       | "Spy"
  castle       | :home      | "Castle"
  lighthouse   | :home      | "Lighthouse"
  treehouse    | :home      | "Treehouse"
  igloo        | :home      | "Igloo"
  caravan      | :home      | "Caravan"
  submarine    | :home      | "Submarine"
  boot         | :home      | "Old Boot"
  dragon       | :pet       | "Dragon"
  cat          | :pet       | "Cat"
  snail        | :pet       | "Snail"
  owl          | :pet       | "Owl"
  whale        | :pet       | "Whale"
  goose        | :pet       | "Goose"
  frog         | :pet       | "Frog"
}

pub fn of_kind(cards: [Card], kind: Kind) -> List<Card> { cards.filter(card => card.kind == kind) }
