// The parameter `only`, by which a reader chooses some of a reserve's species.
import error
import url
import server/http
import ./checklist { Checklist }
import ./names { Name }
import ./refusals

// A handler takes this. Its values can only be used as a Wanted, so no handler can skip `checked`.
pub type OnlyQuery { only: List<Name> = [] }
pub OnlyQuery is http.Query

// The names that a reader chose. With none, they want the whole list.
pub type Wanted { names: List<Name> }

// Some clients send a list as `only[]=` or `only[0]=`. If that were ignored, as other unknown
// parameters are, they'd get the whole reserve's key.
pub fn OnlyQuery.checked(self, request: http.Request) -> Wanted {
  query = request.target().cut('?').1 else ""
  error.check(
    not url.parse_query(query).any(parameter => parameter.name.starts_with("only[")),
    "repeat `only` for each species, with no brackets",
  )

  Wanted { names: @only }
}

// Leaves the other species out of the list. It fails if a name isn't local.
pub fn Wanted.narrow(self, take list: Checklist) -> Checklist {
  if @names.is_empty() { return list }

  chosen = list.chosen_by(@names) catch e {
    fail refusals.blaming(
      refusals.not_local("a chosen species isn't on the reserve's list"),
      "only[{e.at}]",
      `{name} isn't on the reserve's list`,
      [("name", @names[e.at])],
    )
  }

  list.narrowed_to(chosen)
}
