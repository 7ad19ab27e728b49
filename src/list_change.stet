// A ranger's change to a list, and what it comes to. src/reserves.stet sends the statements.
import error
import json { Json }
import ./known { Additions, Fault, NewOtherName, NewSpecies, SavedName }
import ./names { Name, NewName }
import ./refusals

data Pair { name: NewName, species: Name }

// A ranger sends what has changed, and not the whole list, so as not to undo a colleague's work.
// Adding a name that's there already replaces its spelling.
pub data ListChange is Json {
  add: List<NewName> = [],
  remove: List<Name> = [],
  add_names: List<Pair> = [],
  remove_names: List<Name> = [],
}

// What a change takes away, by id. A species that's removed is either dropped or renamed.
pub data Removals {
  other_names: List<Text>,
  dropped_species: List<Text>,

  // A species is renamed if its name becomes an other name. That name's species is its heir.
  heirs: Map<Text, Text>,
}

pub fn ListChange.additions(self) -> Additions {
  Additions {
    species: @add.map(name => NewSpecies { id: names.species_id(name), name }),
    other_names: @add_names.map(pair => NewOtherName {
      id: names.species_id(pair.name),
      name: pair.name,
      species_id: names.species_id(pair.species),
    }),
  }
}

// Fails if the change also adds a species that it removes.
pub fn ListChange.removals(self, added: Additions) -> Removals {
  removed = @remove.map(name => names.species_id(name))
  new_species = Set.of(added.species.map(new => new.id[..]))
  error.check(
    not removed.any(id => new_species.has(id)),
    "a species can't be both added and removed",
  )

  species_of = Map.of(added.other_names, new => (new.id[..], new.species_id[..]))
  Removals {
    other_names: @remove_names.map(name => names.species_id(name)),
    dropped_species: removed.filter(id => not species_of.has(id)),
    heirs: Map.of_pairs(removed.filter_map(id => (copy id, copy try species_of.get(id)))),
  }
}

// Whether it's a renamed species, or an other name for one. Those rows aren't deleted, but the
// change is free to give them new meanings.
pub fn Removals.frees(self, saved: SavedName) -> Bool {
  @heirs.has(saved.other_name_of else saved.id)
}

pub fn ListChange.refusal_of(self, fault: Fault) -> error.Error {
  match fault {
    :species_taken(at) => name_taken("add[{at}]", @add[at])
    :other_name_taken(at) => name_taken("add_names[{at}].name", @add_names[at].name)
    :not_local(at) => not_listed("add_names[{at}].species", @add_names[at])
  }
}

fn name_taken(field: Str, name: Text) -> error.Error {
  refusal = error.conflict("a name is taken", code: "name_taken")
  refusals.blaming(refusal, field, `{name} already stands for a species`, [("name", name)])
}

fn not_listed(field: Str, pair: Pair) -> error.Error {
  refusals.blaming(
    refusals.not_local("a species isn't listed"),
    field,
    `{species} isn't a listed species, so {name} can't stand for it`,
    [("species", pair.species), ("name", pair.name)],
  )
}
