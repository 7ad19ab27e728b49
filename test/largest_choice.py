#!/usr/bin/env python3
"""Runs the built server on choices from a large list, up to the longest URL that it takes."""
import time
from urllib.parse import urlencode
from harness import MAX_SPECIES, add_reserve, call, change, load, question, run

MAX_URL = 32_000


def only(names):
    return urlencode([("only", name) for name in names])


def load_tree(names):
    """Keys that reach each name by one route, from "all", and whose questions have two answers."""
    keys = {}

    def place(part):
        if len(part) == 1:
            return {"species": part[0]}
        key, half = f"k{len(keys)}" if keys else "all", len(part) // 2
        keys[key] = []
        keys[key].append(question(1, place(part[:half]), place(part[half:])))
        return {"key": key}

    place(names)
    load(keys)


def expect_key_to(reserve, chosen):
    key = call("GET", f"/reserves/{reserve}/keys/all?{only(chosen)}")
    places = [answer["to"] for asked in key["questions"] for answer in asked["answers"]]
    assert len(key["questions"]) == len(chosen) - 1 and key["unreachable"] == []
    assert sorted(to["species"] for to in places if "species" in to) == sorted(chosen)
    return key


def five_hundred():
    species = [f"G{n:05} sp." for n in range(1, 10_001)]
    add_reserve("selva")
    change("selva", "add", species)
    load_tree(species)

    began = time.monotonic()
    expect_key_to("selva", species[::20])
    assert time.monotonic() - began < 2


def longest_url():
    """The most species that fit, from the fullest list."""
    species = [f"{n:x}" for n in range(MAX_SPECIES)]
    add_reserve("osa")
    change("osa", "add", species)
    load_tree(species[:10_000])

    chosen = species[:3_580]
    assert MAX_URL - 100 < len(only(chosen)) < MAX_URL
    key = expect_key_to("osa", chosen)
    found = call("GET", f"/reserves/osa/keys/all/separate?first=0&second=1&{only(chosen)}")
    assert found["question"] == key["questions"][found["question"]["number"] - 1]

    repeated = ["a"] * (MAX_URL // len("only=a&"))
    assert call("GET", f"/reserves/osa/keys/all?{only(repeated)}")["start"] == {"species": "a"}
    refused = call("GET", f"/reserves/osa/keys/all?{only(repeated + ['z'])}", expect=422)
    assert refused["field"] == f"only[{len(repeated)}]"
    call("GET", f"/reserves/osa/keys/all?{only([''] * (MAX_URL // len('only=&')))}", expect=400)
    call("GET", f"/reserves/osa/keys/all?{'a&' * (MAX_URL // len('a&'))}only[]", expect=400)


def most_subspecies():
    """One value chooses the fullest list, whose names have the most words to take off."""
    species = ["Inga alba"] + [f"Inga alba {n:05}" + " x" * 142 for n in range(1, MAX_SPECIES)]
    add_reserve("cahuita")
    change("cahuita", "add", species[:1])
    change("cahuita", "add", species[1:])
    load_tree(species[:10_000])

    key = call("GET", f"/reserves/cahuita/keys/all?{only(species[:1])}")
    assert len(key["questions"]) == 9_999 and key["unreachable"] == species[10_000:]


run(five_hundred, longest_url, most_subspecies)
