// Editing the rulebook. Each edit is a new revision, and the earlier ones are kept.
import error
import json { Json }
import server/http { Request, Response }
import server/verbs { Verbs }
import ./access { Cataloger, Scholar }
import ./grammar
import ./rulebook { Rule, Rulebook }
import ./state { database, stamp, Revision, Stamp, State }

pub fn add_routes(edit router: http.Router<Text>) {
  router.read("GET /rulebook", show_rulebook)

  // allow(mass-assignment): a scholar is meant to set every field of a rulebook.
  router.with(http.Options { max_body: 1_000_000 }, group => {
    group.write("PUT /rulebook", put_rulebook)
    group.write("PUT /rulebook/rules/:name", put_rule)
  })
}

data AtRevision is http.Query { revision: Size? = none }
data RulebookView is Json { revision: Int, rulebook: Rulebook }

fn show_rulebook(_: Cataloger, request: Request, wanted: AtRevision) -> RulebookView {
  database.read(request, state => {
    revision = wanted.revision else state.revision()
    if revision > state.revision() { fail error.not_found() }
    RulebookView { revision, rulebook: state.rulebook_at(revision) }
  })
}

// `base` is the revision that the scholar was looking at.
data EditOptions is http.Query { base: Size }

type Edit = rulebook(Size, Rulebook) | rule(Size, Rule)

fn put_rulebook(
  scholar: Scholar,
  request: Request,
  options: EditOptions,
  book: Rulebook,
) -> Response {
  revise(scholar, request, :rulebook(options.base, book))
}

fn put_rule(
  scholar: Scholar,
  request: Request,
  name: Str,
  options: EditOptions,
  rule: Rule,
) -> Response {
  error.check(rule.name == name, "the rule's name isn't the one in the path")
  revise(scholar, request, :rule(options.base, rule))
}

fn revise(scholar: Scholar, request: Request, change: Edit) -> Response {
  database.write(request, scholar.caller, (state, tx) => {
    number = state.revision() + 1
    revision = Revision { subject: change.subject(), made: stamp(tx) }
    apply(edit state, change)
    state.revisions.insert(number, revision)
    http.json_of(200, view(number, revision))
  })
}

fn Edit.subject(self) -> state.Subject {
  match self {
    :rulebook(_, _) => :rulebook
    :rule(_, rule) => :rule(rule.name)
  }
}

// Makes the edit, as part of the next revision.
fn apply(edit state: State, change: Edit) {
  match change {
    :rulebook(base, book) => {
      check_base(state, base)
      save_rulebook(edit state, book)
    }
    :rule(base, rule) => {
      check_base(state, base)
      var book = state.rulebook_at(state.revision())
      book.rules[error.found(book.rules.find_where(it => it.name == rule.name))] = rule
      save_rulebook(edit state, book)
    }
  }
}

// Keeps a scholar from undoing an edit that they haven't seen.
fn check_base(state: State, base: Int) {
  if base > state.revision() or state.rulebooks.all().after(base).count() > 0 {
    fail error.conflict("the rulebook isn't as it was at revision {base}", code: "stale_base")
  }
}

fn save_rulebook(edit state: State, book: Rulebook) {
  _ = grammar.compile(book)
  state.rulebooks.insert(state.revision() + 1, book)
}

data RevisionView is Json { revision: Int, subject: state.Subject, made: Stamp }

fn view(number: Int, revision: Revision) -> RevisionView {
  RevisionView { revision: number, subject: revision.subject, made: revision.made }
}
