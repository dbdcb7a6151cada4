// What a write accepts. A route ignores what it doesn't read, so a mistyped preview would be
// carried out. Instead, a write takes its query as one of the two inputs here, and then its body,
// as a record or as `NoBody`. main.stet claims that each one does.
//
// A 400 names the first fault that's found. Stray parameters are looked for first, so that it names
// a mistyped one, and not the one that's then missing.
import error
import format
import url
import server/http { Request }

// The query of an edit, which has the fields of Q. In a preview, it gives its report and saves
// nothing.
pub type EditQuery<Q> { pub readonly options: Q, pub readonly is_preview: Bool }

pub EditQuery<Q: http.Query + http.Input + Owned> is http.Input {
  source = :query

  fn read(request: Request, _name: Str) -> EditQuery<Q> {
    check_parameters(request, names_of<Q> + names_of<Previewing>)
    options = request.any_sent().read<Q>()
    EditQuery { options, is_preview: request.any_sent().read<Previewing>().preview }
  }
}

// The query of any other write, which has the fields of Q, and can't ask for a preview.
pub type WriteQuery<Q> { pub readonly options: Q }

pub WriteQuery<Q: http.Query + http.Input + Owned> is http.Input {
  source = :query

  fn read(request: Request, _name: Str) -> WriteQuery<Q> {
    check_parameters(request, names_of<Q> + names_of<NoPreview>)
    _ = request.any_sent().read<NoPreview>()
    WriteQuery { options: request.any_sent().read<Q>() }
  }
}

// The Q of a write that has no options.
pub data NoOptions {}
pub NoOptions is http.Query

pub data Previewing { preview: Bool = false }
pub Previewing is http.Query

pub data NoPreview { preview: NotAsked = false }
pub NoPreview is http.Query

pub type NotAsked = Bool where not it, "is only for an edit of the rulebook or the exceptions"

const names_of<Q: http.Query>: List<Str> = format.names_of<Q, http.InQuery>()

fn check_parameters(request: Request, taken: [Str]) {
  for parameter in url.parse_query(request.target().cut('?').1 else "") {
    if not taken.has(parameter.name) {
      fail error.with_field(error.bad_request("isn't a parameter of this route"), parameter.name)
    }
  }
}

// The body is empty, or an object with nothing in it, whatever its content-type says.
pub type NoBody {}

pub NoBody is http.Input {
  source = :body

  fn read(request: Request, _name: Str) -> NoBody {
    body = request.any_sent().body()
    error.check(body.is_empty() or is_empty_object(body), "this route takes no body")
    NoBody {}
  }
}

fn is_empty_object(body: [u8]) -> Bool {
  body.trim().strip_prefix("\{")?.strip_suffix("}") is some(inside) and inside.trim().is_empty()
}
