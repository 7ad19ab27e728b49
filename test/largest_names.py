#!/usr/bin/env python3
"""Runs the built server on the most other names, and the most names in keys, that its limits allow."""
import time
from harness import MAX_OTHER_NAMES, MAX_SPECIES, add_reserve, call, change, load, psql, question, run


def load_names(names, count):
    """Shares the names among a chain of keys, from k0."""
    load({
        f"k{n}": [question(1, *[{"species": name} for name in names[n::count]], {"key": f"k{n + 1}"})]
        for n in range(count)
    })


def fullest_list():
    """Postgres makes its plans while the table is small, as it would in a new service."""
    add_reserve("selva")
    species = [f"G{n:05} sp." for n in range(1, MAX_SPECIES + 1)]
    pairs = [{"name": f"Old{n:05} x", "species": name} for n, name in enumerate(species, 1)]
    change("selva", "add", species[:60])
    psql("analyze local_species")
    for pair in pairs[:30]:
        change("selva", "add_names", [pair])

    began = time.monotonic()
    change("selva", "add", species)
    change("selva", "add_names", pairs)
    assert time.monotonic() - began < 20

    one_more = {"add_names": [{"name": "Boa", "species": species[0]}]}
    assert call("PATCH", "/reserves/selva/species", one_more, 409)["code"] == "list_full"
    assert call("GET", "/reserves/selva/species") == {"species": species, "other_names": pairs}

    used = [f"H{n:05} sp." for n in range(1, 10_001)]
    load_names(used, 100)
    assert call("GET", "/reserves/selva/keys/k0")["unreachable"] == species
    entries = call("GET", "/reserves/selva/keys/k0/names")["names"]
    assert [entry["name"] for entry in entries] == used
    assert all(entry["species"] is None and entry["perhaps"] == species[:5] for entry in entries)

    load_names([pair["name"] + " (Linnaeus, 1758)" for pair in pairs], 100)
    assert call("GET", "/reserves/selva/keys/k0")["unreachable"] == []
    entries = call("GET", "/reserves/selva/keys/k0/names")["names"]
    assert [entry["species"] for entry in entries] == species

    # A full list has room for a name that takes another's place.
    call("PATCH", "/reserves/selva/species", one_more | {"remove_names": [pairs[0]["name"]]})


def most_names():
    """A full library of different names, each of which may be any of the species."""
    used = [f"{n:05x} sp." for n in range(720_000)]
    load_names(used, 18)
    entries = call("GET", "/reserves/selva/keys/k0/names")["names"]
    assert len(entries) == len(used) and len(entries[-1]["perhaps"]) == 5


def most_undecided():
    """Each of the fullest list's genera, in each way that a key can give it."""
    genera = [f"{start}{n:05}" for start in ["G", "Old"] for n in range(2, MAX_SPECIES + 1)]
    used = [genus + rest for genus in genera for rest in ["", " sp.", " spp."]]
    load_names(used, 18)
    undecided = call("GET", "/reserves/selva/keys/k0")["undecided"]
    assert undecided == [name for name in used if not (name[0] == "G" and name.endswith(" sp."))]


def emptied_list():
    """A body may have far more names to remove than a list holds."""
    change("selva", "remove_names", [f"{n:05x}" for n in range(249_000)])
    change("selva", "remove_names", [f"Old{n:05} x" for n in range(1, MAX_OTHER_NAMES, 2)])
    change("selva", "remove", [f"G{n:05} sp." for n in range(1, MAX_SPECIES + 1)])
    assert call("GET", "/reserves/selva/species") == {"species": [], "other_names": []}


def most_words():
    """The longest names, with the most words to take off before they match."""
    def longest(start):
        return start + " x" * ((300 - len(start)) // 2)

    species = [longest(f"G{n:05}") for n in range(MAX_SPECIES)]
    pairs = [{"name": longest(f"O{n:05}"), "species": name} for n, name in enumerate(species)]
    pairs[0]["name"] = "Old y".ljust(300)
    change("selva", "add", species)
    change("selva", "add_names", pairs)
    assert call("GET", "/reserves/selva/species")["species"] == species

    load_names([longest(f"Old y {n:05}") for n in range(95_000)], 18)
    assert call("GET", "/reserves/selva/keys/k0")["start"] == {"species": species[0]}
    entries = call("GET", "/reserves/selva/keys/k0/names")["names"]
    assert len(entries) == 95_000 and all(entry["species"] == species[0] for entry in entries)


run(fullest_list, most_names, most_undecided, emptied_list, most_words)
