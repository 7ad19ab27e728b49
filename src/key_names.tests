import ./samples { keys_of }

fn entries_of(lines: [Str], local: [Text] = []) -> List<Entry> {
  of(keys_of(lines), "a", Checklist.of(local)).names
}

test "a name is spelled as it first appears in the key with the lowest id" {
  found = entries_of([
    "b = 1: BOA | hyla",
    "a = 1: @b | @a-2 | Rana",
    "a-2 = 7: 2 | Boa | boa; 2: bOA | Atta",
  ])

  expect found.map(entry => "{entry.name} in {entry.keys.join(" ")}")
    == ["Atta in a-2", "Boa in a-2 b", "hyla in b", "Rana in a"]
}

test "a name that isn't local is offered the first five unreachable species with its second word" {
  local = List.filled_by(7, i => "G{i} ALBA minor") + ["Alba", "Inga vera alba"]
  found = entries_of(["a = 1: G1 alba minor | Inga  alba L. | alba | Piper | Piper albana"], local)
  expect found.map(entry => (copy entry.name, copy entry.perhaps)) == [
    ("alba", []),
    ("G1 alba minor", []),
    ("Inga  alba L.", [local[0], local[2], local[3], local[4], local[5]]),
    ("Piper", []),
    ("Piper albana", []),
  ]
}
