#!/usr/bin/env python3
"""Runs the built server on the largest and most awkward libraries that its limits allow."""
from harness import MAX_BODY, MAX_KEYS, MAX_LIBRARY_BYTES, MAX_SPECIES
from harness import add_reserve, call, change, encode, load, question, run


def species(n):
    return {"species": f"Inga {n % MAX_SPECIES}"}


def comb(count, first_species, last):
    """A key whose questions each name a species or go on to the next."""
    return [
        question(n, species(first_species + n), {"question": n + 1} if n < count else last)
        for n in range(1, count + 1)
    ]


def short_key(start):
    """Fetches a short key and checks its shape. Returns it, and the species that it names."""
    key = call("GET", f"/reserves/selva/keys/{start}")
    named = set()
    for number, asked in enumerate(key["questions"], 1):
        assert asked["number"] == number and len(asked["answers"]) >= 2
        for to in (answer["to"] for answer in asked["answers"]):
            if "species" in to:
                named.add(to["species"])
            else:
                assert number < to["question"] <= len(key["questions"])
    assert len(named) + len(key["unreachable"]) == MAX_SPECIES
    return key, named


def separate(start, first, second):
    return call("GET", f"/reserves/selva/keys/{start}/separate?first=Inga+{first}&second=Inga+{second}")


def fullest_list():
    add_reserve("selva")
    everything = {"add": [species(n)["species"] for n in range(MAX_SPECIES)]}
    call("PATCH", "/reserves/selva/species", everything)
    assert call("PATCH", "/reserves/selva/species", everything) == {"species_count": MAX_SPECIES}
    assert call("PATCH", "/reserves/selva/species", {"add": ["Boa"]}, 409)["code"] == "list_full"
    assert len(call("GET", "/reserves/selva/species")["species"]) == MAX_SPECIES


def fullest_library():
    """Sixteen of the largest keys, end to end, with the shortest wording."""
    count = 18_300
    for n in range(17):
        key = {"title": "Large", "questions": comb(count, n * count, {"key": f"k{n + 1}"})}
        assert 0.97 * MAX_BODY < len(encode(key)) <= MAX_BODY, len(encode(key))
        reply = call("PUT", f"/keys/k{n}", key, 201 if n < MAX_LIBRARY_BYTES // MAX_BODY else 409)
    assert reply["code"] == "library_full"
    assert len(call("GET", "/keys/k0")["questions"]) == count

    key, named = short_key("k0")
    assert len(key["questions"]) == 16 * count - 1 and len(named) == MAX_SPECIES
    assert key["missing_keys"] == ["k16"]
    assert len(separate("k0", 1, 2)["route"]) == 5 * MAX_SPECIES


def longest_wording():
    """Answers are compared by how they read, and a long run of accents is the slowest to read."""
    def answer(text, n):
        return {"text": text + "\u0301\u0316" * (MAX_BODY // 9), "to": species(n)}

    load({"all": [question(1, *[{"key": f"k{n}"} for n in range(16)])]})
    for n in range(16):
        key = {"title": "Long", "questions": [{"number": 1, "answers": [answer("a", 1), answer("b", 2)]}]}
        call("PUT", f"/keys/k{n}", key, 201)
    assert separate("all", 1, 2)["question"]["number"] == 2


def slowest_names():
    """The longest names, all accents, in a tangle that's copied until the budget is nearly spent."""
    names = [f"{n:05}" + "\u0301\u0316" * 73 for n in range(MAX_SPECIES + 8_000)]
    add_reserve("accents")
    change("accents", "add", names[8_000:])

    links = [{"key": f"k{n}"} for n in range(6)]
    own = [[{"species": name} for name in names[n:9_000:6]] for n in range(6)]
    load({"all": [question(1, *links)]} | {f"k{n}": [question(1, *own[n], *links)] for n in range(6)})
    key = call("GET", "/reserves/accents/keys/all")
    assert key["unreachable"] == names[9_000:] and not key["cut_links"]


def longest_chain():
    """Each key hands on to the next, and the last to the first."""
    load({f"k{n}": comb(1, n, {"key": f"k{(n + 1) % MAX_KEYS}"}) for n in range(MAX_KEYS)})
    assert len(short_key("k0")[1]) == MAX_KEYS
    assert len(separate("k0", MAX_KEYS - 1, MAX_KEYS)["route"]) == MAX_KEYS - 2


def most_routes():
    """A ladder with 2^5000 routes down it."""
    def rung(n):
        return [question(1, {"key": f"l{n + 1}"}, {"key": f"r{n + 1}"}, species(n))]

    load({f"{side}{n}": rung(n) for n in range(MAX_KEYS // 2) for side in "lr"})
    key, named = short_key("l0")
    assert len(named) == MAX_KEYS // 2 and not key["cut_links"]


def tangles():
    """Every key links to every other. A few are drawn for each route, and many are drawn once."""
    for count, is_cut in [(10, False), (30, True), (900, True)]:
        links = [{"key": f"k{n}"} for n in range(count)]
        load({f"k{n}": [question(1, species(n), *links)] for n in range(count)})
        key, named = short_key("k0")
        assert len(named) == count and bool(key["cut_links"]) == is_cut
        assert separate("k0", 1, 2)["cut_links"] == key["cut_links"]


def longest_tangle():
    """Each key links to the two before it and the two after it, so most are far from the start."""
    def near(n):
        return [{"key": f"k{other}"} for other in [n - 2, n - 1, n + 1, n + 2] if 0 <= other < MAX_KEYS]

    load({f"k{n}": [question(1, species(n), *near(n))] for n in range(MAX_KEYS)})
    key, named = short_key("k0")
    assert len(named) == MAX_KEYS and key["cut_links"]

    def distance(key_id):
        return (int(key_id[1:]) + 1) // 2

    assert all(distance(cut["to"]) <= distance(cut["from"]) for cut in key["cut_links"])


def many_tangles():
    """A circle of two frog keys beside 400 tangles, each of 20 keys with species of their own."""
    def link(key):
        return {"key": key}

    def tangle(t):
        links = [link(f"t{t}-{n}") for n in range(20)]
        return {
            f"t{t}-{n}": [question(1, species(2 + 20 * t + n), *links[:n], *links[n + 1 :])]
            for n in range(20)
        }

    keys = {
        "life": [question(1, link("frogs"), *[link(f"t{t}-0") for t in range(400)])],
        "frogs": [question(1, link("tree-frogs"), link("ground-frogs"))],
        "tree-frogs": [question(1, species(0), link("ground-frogs"))],
        "ground-frogs": [question(1, species(1), link("tree-frogs"))],
    }
    for t in range(400):
        keys |= tangle(t)
    load(keys)

    key, named = short_key("life")
    assert len(named) == 8_002 and key["questions"][0]["answers"][0]["to"] == {"question": 2}
    assert [[answer["to"] for answer in asked["answers"]] for asked in key["questions"][1:4]] == [
        [{"question": 3}, {"question": 4}], [species(0), species(1)], [species(1), species(0)]
    ]
    assert key["cut_links"] and not any("frogs" in cut["from"] + cut["to"] for cut in key["cut_links"])

    found = separate("life", 0, 1)
    assert found["question"]["number"] == 3 and found["cut_links"] == key["cut_links"]


run(
    fullest_list, fullest_library, longest_wording, slowest_names, longest_chain, most_routes,
    tangles, longest_tangle, many_tangles,
)
