#!/usr/bin/env python3
"""Runs the built server on the renamings that pass on the most other names."""
import time
from harness import MAX_OTHER_NAMES, add_reserve, call, change, psql, run


def rename(reserve, pairs, expect=200):
    return call("PATCH", f"/reserves/{reserve}/species", {
        "remove": [old for old, _ in pairs],
        "add": [new for _, new in pairs],
        "add_names": [{"name": old, "species": new} for old, new in pairs],
    }, expect)


def other_names(reserve):
    pairs = call("GET", f"/reserves/{reserve}/species")["other_names"]
    return {pair["name"]: pair["species"] for pair in pairs}


def small_list():
    """Postgres makes its plans while the table is small, as it would in a new service, and keeps them."""
    add_reserve("cahuita")
    psql("alter table local_species set (autovacuum_enabled = false)")
    change("cahuita", "add", ["Inga 0"])
    psql("analyze local_species")
    for n in range(100):
        rename("cahuita", [(f"Inga {n}", f"Inga {n + 1}")])
    assert other_names("cahuita") == {f"Inga {n}": "Inga 100" for n in range(100)}


def most_species():
    """Each has an other name, and the old names fill the list."""
    add_reserve("selva")
    ids = [f"{n:05}" for n in range(MAX_OTHER_NAMES // 2)]
    began = time.monotonic()
    change("selva", "add", [f"Old {n}" for n in ids])
    change("selva", "add_names", [{"name": f"Other {n}", "species": f"Old {n}"} for n in ids])
    assert rename("selva", [(f"Old {n}", f"New {n}") for n in ids]) == {"species_count": len(ids)}
    assert time.monotonic() - began < 20

    # The names that pass on count toward the limit.
    assert rename("selva", [("New 00000", "Newer")], 409)["code"] == "list_full"
    assert other_names("selva") == {f"{word} {n}": f"New {n}" for word in ["Old", "Other"] for n in ids}


def most_names():
    """One species has all the other names, and each is as long as it can be."""
    add_reserve("osa")
    old, new = "A" * 300, "B" * 300
    names = [f"{n:05}".ljust(300, "x") for n in range(MAX_OTHER_NAMES - 1)]
    change("osa", "add", [old])
    change("osa", "add_names", [{"name": name, "species": old} for name in names])
    rename("osa", [(old, new)])
    assert other_names("osa") == {name: new for name in names + [old]}


run(small_list, most_species, most_names)
