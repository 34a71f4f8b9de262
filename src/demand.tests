import ./samples { named }

fn shelf(name: Str) -> Shelf { Shelf { ingredient: named(name), kind: :volume } }

fn part(name: Str, numerator: Size, denominator: Size = 1) -> Shelved {
  Shelved { shelf: shelf(name), size: Fraction.of(numerator, denominator) }
}

fn to_buy(demand: Demand, picks: [Size]) -> Text {
  demand.shortfall(picks).map(amount => amount.decimal()).join(" ")
}

test "three thirds take exactly one, however the stock was recorded" {
  pantry: Pantry = Map.of_pairs([(shelf("milk"), [Fraction.of(2, 7), Fraction.of(5, 7)])])
  thirds = List<List<List<Shelved>>>.filled(3, [[part("milk", 1, 3)]])
  expect to_buy(Demand(Outline(thirds, pantry)), [0, 0, 0]) == "0"
  expect to_buy(Demand(Outline(thirds + [[[part("milk", 1, 1_000_000)]]], pantry)), [0, 0, 0, 0])
    == "1"
}

test "a direct use and a replacement's use are added up" {
  pantry: Pantry = Map.of_pairs([(shelf("milk"), [Fraction.of(300)])])
  milk: List<List<Shelved>> = [[part("milk", 200)]]
  buttermilk: List<List<Shelved>> = [
    [part("buttermilk", 250)],
    [part("milk", 235), part("lemon", 15)],
  ]
  demand = Demand(Outline([milk, buttermilk], pantry))
  expect to_buy(demand, [0, 0]) == "0 250 0"
  expect to_buy(demand, [0, 1]) == "135 0 15"
}
