import ./samples { portion, usual_measures }

fn shelved(text: Str) -> Text {
  found = usual_measures().shelve(portion(text))
  "{Amount.nearest(found.size, 3)} {found.shelf.kind.base_unit} {found.shelf.ingredient}"
}

test "units of one kind convert for any ingredient" {
  expect shelved("1.5 kg sugar") == "1500 g sugar"
  expect shelved("1 cup milk") == shelved("16 tbsp milk")
}

test "an ingredient's conversion takes it to the kind that it's bought by" {
  expect shelved("2 cup flour") == "240 g flour"
  expect shelved("1 tbsp flour") == "7.5 g flour"
  expect shelved("1 kg flour") == "1000 g flour"
  expect shelved("125 g egg") == "2.5 each egg"
}

test "no ingredient borrows another's conversion" {
  expect shelved("1 cup sugar") == "236.588 ml sugar"
  expect shelved("100 ml egg") == "100 ml egg"
  expect shelved("2 each flour") == "2 each flour"
}
