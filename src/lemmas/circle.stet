// Why a count lands where `Circle.landing` says that it does.
part of circle

// A card's place in `counted` is the number of beats that come before it, from either end.
proof fn place_among_counted(circle: Circle) {
  claim circle.counted().size == circle.beats_over(circle.standing)
  claim every place, card in circle.counted() {
    every at, same in circle.standing {
      if same == card {
        circle.beats_over(circle.standing[..at]) == place
          and circle.beats_over(circle.standing[at + 1..]) == circle.counted().size - 1 - place
      }
    }
  }

  filter_same(
    circle.standing,
    card => not circle.is_safe(card),
    card => circle.standing.count(other => other.kind == card.kind) >= 2,
  )
  place_in_filter(
    circle.standing,
    card => circle.standing.count(other => other.kind == card.kind) >= 2,
  )
}

proof fn place_in_filter(all: [Card], keeps: fn(Card) -> Bool) {
  require all.all_distinct(card => card)
  claim every place, card in all.filter(keeps) {
    every at, same in all {
      if same == card {
        all[..at].count(keeps) == place
          and all[at + 1..].count(keeps) == all.count(keeps) - 1 - place
      }
    }
  }

  if all.size > 0 { place_in_filter(all[..all.size - 1], keeps) }
}
