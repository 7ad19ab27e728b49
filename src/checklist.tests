test "a name with an author or a subspecies stands for the longest listed name that it begins with" {
  list = Checklist.of(["Bufo marinus", "Bufo marinus horribilis"])
  expect list.species_for("bufo  MARINUS") == "Bufo marinus"
  expect list.species_for("Bufo marinus (Linnaeus, 1758)") == "Bufo marinus"
  expect list.species_for("Bufo marinus\u{a0}marinus") == "Bufo marinus"
  expect list.species_for("Bufo marinus horribilis Wiegmann") == "Bufo marinus horribilis"
}

test "only whole words count, and only from the first" {
  name = each("Bufo marinusii", "Bufo marinus, 1758", "Bufo marinus\u{200b}ii", "cf. Bufo marinus")
  expect Checklist.of(["Bufo marinus"]).species_for(name) is none
}

test "a name of one word only stands for itself" {
  list = Checklist.of(["Bufo", "Hyla loquax"])
  expect list.species_for("BUFO ") == "Bufo"
  expect list.species_for(each("Bufo marinus", "Bufo marinus L.", "Hyla", "\u{ad}")) is none
}

// README.md gives this as a limit.
test "a hybrid is taken for its first parent, unless it's listed" {
  hybrid = "Inga alba × Inga vera"
  expect Checklist.of(["Inga alba", "Inga vera"]).species_for(hybrid) == "Inga alba"
  expect Checklist.of(["Inga alba", hybrid]).species_for(hybrid) == hybrid
}

test "the longest known name wins, whether it's listed or an other name" {
  list = Checklist.of(
    ["Bufo marinus", "Rhinella horribilis"],
    [
      OtherName { name: "Bufo marinus horribilis", species: "Rhinella horribilis" },
      OtherName { name: "Rhinella horribilis auct.", species: "Bufo marinus" },
      OtherName { name: "Sapo", species: "Bufo marinus" },
    ],
  )

  expect list.species_for("Bufo marinus horribilis Wiegmann") == "Rhinella horribilis"
  expect list.species_for("Bufo marinus L.") == "Bufo marinus"
  expect list.species_for("Rhinella horribilis auct.") == "Bufo marinus"
  expect list.species_for("sapo") == "Bufo marinus"
  expect list.species_for("Sapo grande") is none
}

test "a species that isn't chosen keeps its names" {
  whole = Checklist.of(
    ["Bufo marinus", "Bufo marinus minor", "Rhinella horribilis"],
    [OtherName { name: "Bufo marinus horribilis", species: "Rhinella horribilis" }],
  )

  list = whole.narrowed_to(Set.of([copy "Bufo marinus"]))
  expect list.included == ["Bufo marinus"]
  expect list.species_for("Bufo marinus L.") == "Bufo marinus"
  expect list.species_for("Bufo marinus minor L.") == "Bufo marinus minor"
  expect list.species_for("Bufo marinus horribilis") == "Rhinella horribilis"
}

test "a choice takes in subspecies by the listed name, and only if that has two words or more" {
  whole = Checklist.of(
    ["Bufo", "Bufo marinus minor", "Rhinella marina", "RHINELLA  marina minor", "Rhinella marinae"],
    [OtherName { name: "Bufo marinus", species: "Rhinella marina" }],
  )

  expect whole.chosen_by(["Bufo"]).keys() == ["Bufo"]
  expect whole.chosen_by(["Bufo marinus L."]).keys()
    == ["Rhinella marina", "RHINELLA  marina minor"]
}
