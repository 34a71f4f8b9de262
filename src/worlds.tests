// Small made-up kitchens, and a slow model that tries every choice of replacements in them.
import big { Nat }
import random
import ./demand { Demand, Outline, Pantry }
import ./fraction { Fraction }
import ./measures { Shelf, Shelved }
import ./samples { named }

pub const shelf_count = 4

// Amounts are in thirds of a unit, so that purchases have to be rounded.
pub data Use { shelf: Size, thirds: Size }
pub data World { stock: List<Size>, needs: List<List<List<Use>>> }

pub fn either(first: Size, second: Size, thirds: Size) -> List<List<Use>> {
  [[Use { shelf: first, thirds }], [Use { shelf: second, thirds }]]
}

pub fn random_needs(edit rng: random.Rng, most: Size) -> List<List<List<Use>>> {
  List.filled_by(1 + rng.below(most), _ => List.filled_by(1 + rng.below(3), pick => {
    parts = if pick == 0 { 1 } else { 1 + rng.below(2) }
    List.filled_by(parts, _ => Use { shelf: rng.below(shelf_count), thirds: 1 + rng.below(8) })
  }))
}

pub fn random_world(seed: u64) -> World {
  var rng = random.new(seed)
  stock = List<Size>.filled_by(shelf_count, _ => rng.below(14))
  World { stock, needs: random_needs(edit rng, 6) }
}

// This has too many choices to try them all, and a search in it often runs out of steps.
pub fn crowded_world(seed: u64) -> World {
  var rng = random.new(seed)
  needs = List.filled_by(24, _ => List.filled_by(3, _ => {
    List.filled(1, Use { shelf: rng.below(6), thirds: 20 + rng.below(80) })
  }))

  World { stock: List<Size>.filled_by(6, _ => rng.below(300)), needs }
}

// Up to 60 lines that name only the first `named` shelves, and have one set of replacements for
// each of those. Their sizes may all be alike, or all differ. It's stocked for one choice of
// replacements, with a tenth to spare, so it's known to be possible without any search.
pub fn stocked_world(seed: u64, named: Size) -> World {
  var rng = random.new(seed)
  ways = List.filled_by(named, own => {
    [[Use { shelf: own, thirds: 3 }]] + List.filled_by(1 + rng.below(3), _ => {
      List.filled_by(1 + rng.below(2), _ => Use {
        shelf: 1 + rng.below(5),
        thirds: 1 + rng.below(4),
      })
    })
  })

  sizes = List<Size>.filled_by(1 + rng.below(20), _ => 10 + rng.below(90))
  needs = List.filled_by(30 + rng.below(31), at => {
    size = sizes[rng.below(sizes.size)]
    ways[at % named].map(way => way.map(use => Use { ..use, thirds: use.thirds * size }))
  })

  var used = List<Size>.filled(6, 0)
  for need in needs {
    for use in need[rng.below(need.size)] { used[use.shelf] += use.thirds }
  }

  World { stock: used.map(thirds => thirds + thirds / 10), needs }
}

pub fn shelf_at(at: Size) -> Shelf { Shelf { ingredient: named("{at}"), kind: :weight } }

pub fn World.demand(self) -> Demand {
  var pantry: Pantry = Map()
  for at, thirds in @stock { pantry[shelf_at(at)] = [Fraction.of(thirds, 3)] }
  needs = @needs.map(need => need.map(way => way.map(use => {
    Shelved { shelf: shelf_at(use.shelf), size: Fraction.of(use.thirds, 3) }
  })))

  Demand(Outline(needs, pantry))
}

pub fn shelf_number(shelf: Shelf) -> Size {
  Size(shelf.ingredient.text().to_int() else panic("these shelves are named by number"))
}

pub fn World.after_buying(self, shelf: Size, units: Int) -> World {
  var world = self
  world.stock[shelf] += 3 * units
  world
}

fn World.left_by(self, picks: [Size]) -> List<Int> {
  var left = @stock.map(thirds => Int(thirds))
  for at, need in @needs {
    for use in need[picks[at]] { left[use.shelf] -= use.thirds }
  }

  left
}

pub fn World.allows(self, picks: [Size]) -> Bool { @left_by(picks).all(thirds => thirds >= 0) }

fn World.choices(self) -> List<List<Size>> {
  var choices: List<List<Size>> = [[]]
  for need in @needs {
    choices = choices.flat_map(picks => List.filled_by(need.size, pick => picks + [pick]))
  }

  choices
}

pub fn World.is_possible(self) -> Bool { @choices().any(picks => @allows(picks)) }

// For each need that has one, the first way whose parts are in stock however the others are met.
pub fn World.sure_ways(self) -> Map<Size, Size> {
  var sure = Map<Size, Size>()
  outcomes = @choices().map(picks => (picks, @left_by(picks)))
  for at, need in @needs {
    for pick, way in reverse need {
      if outcomes.all(
        ((picks, left)) => picks[at] != pick or way.all(use => left[use.shelf] >= 0)
      ) {
        sure[at] = pick
      }
    }
  }

  sure
}

pub fn World.has_needless_replacement(self, picks: [Size]) -> Bool {
  for at, pick in picks {
    var as_written = copy picks
    as_written[at] = 0
    if pick != 0 and @allows(as_written) { return true }
  }

  false
}

pub fn small(number: Nat) -> Int { Int(number.to_u64() else panic("these numbers are small")) }
