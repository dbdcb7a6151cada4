// A route ignores what it doesn't read, so a mistyped preview would be carried out. A write takes
// these inputs to refuse that instead, as main.stet claims.
import error
import format
import url
import server/http { Request }

// The query has no parameters but `preview` and the fields of Q. Make this a write's first input,
// so that a mistyped name is the field that's named, and not the one that's then missing.
pub type Only<Q> {}

// The Q of a write that takes nothing but `preview`.
pub data NoOptions {}
pub NoOptions is http.Query

const names_of<Q: http.Query>: List<Str> = format.names_of<Q, http.InQuery>()

pub Only<Q: http.Query> is http.Input {
  source = :query

  fn read(request: Request, _name: Str) -> Only<Q> {
    check_parameters(request, names_of<Q>)
    Only {}
  }
}

fn check_parameters(request: Request, taken: [Str]) {
  for parameter in url.parse_query(request.target().cut('?').1 else "") {
    if parameter.name != "preview" and not taken.has(parameter.name) {
      fail error.with_field(error.bad_request("isn't a parameter of this route"), parameter.name)
    }
  }
}

// The body is empty, or an object with nothing in it, whatever its content-type says.
pub type NoBody {}

pub NoBody is http.Input {
  source = :body

  fn read(request: Request, _name: Str) -> NoBody {
    body = request.any_sent().body()
    error.check(body.is_empty() or is_empty_object(body), "this route takes no body")
    NoBody {}
  }
}

fn is_empty_object(body: [u8]) -> Bool {
  body.trim().strip_prefix("\{")?.strip_suffix("}") is some(inside) and inside.trim().is_empty()
}
