// Keys and lists that the scenes on several subjects start from.
import server/scenarios { TestClient }
import ./client { add_account, admin, change_list, put_key, put_reserve }

// ## Animals at selva
// The key to toads isn't there, and the key to frogs links back to the start.
pub fn set_up_selva() {
  _ = put_key(admin(), "animals", "1: @frogs | 2; 2: Atta | Boa")
  _ = put_key(admin(), "frogs", "1: 2 | @toads | @animals; 2: hyla | Rana")
  _ = put_reserve(admin(), "selva", [])
  _ = change_list(admin(), "selva", add: ["Boa", "Bufo", "Hyla", "Rana"])
}

// ## Frogs at la-selva and tirimbina
pub const listed_frogs: List<Text> = [
  "Dendrobates auratus",
  "Incilius coniferus",
  "Oophaga pumilio",
  "Rhinella horribilis",
]

pub const older_names: List<(Text, Text)> = [
  ("Bufo marinus", "rhinella horribilis"),
  ("Bufo coniferus", "Incilius coniferus"),
  ("Dendrobates pumilio", "Oophaga pumilio"),
]

pub const older_frogs: Str = "1: 2 | 3; 2: Bufo marinus (Linnaeus, 1758) | Bufo coniferus; 3: Dendrobates pumilio | Dendrobates auratus (Girard, 1855)"

// Two reserves with the same list. Returns the ranger of la-selva, and that of tirimbina.
pub fn set_up_frog_lists() -> (TestClient, TestClient) {
  rangers = (add_account("rafa", "ranger"), add_account("tina", "ranger"))
  for (reserve, ranger) in [("la-selva", "rafa"), ("tirimbina", "tina")] {
    _ = put_reserve(admin(), reserve, [ranger])
    _ = change_list(admin(), reserve, add: listed_frogs)
  }

  rangers
}

// ## Two toads at la-selva
pub fn set_up_two_toads() {
  _ = put_reserve(admin(), "la-selva", [])
  _ = change_list(admin(), "la-selva", add: ["Rhinella horribilis", "Rhinella marina"], add_names: [
    ("Bufo horribilis", "Rhinella horribilis"),
    ("Bufo marinus", "Rhinella marina"),
  ])
}
