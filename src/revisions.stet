// Editing the rulebook, and deciding on exceptions. Each edit is a new revision, which is saved
// with the report of its replay.
import error
import json { Json }
import server/http { Request, Response }
import server/verbs { Verbs }
import ./access { Cataloger, Scholar }
import ./entry { Decision }
import ./grammar
import ./history
import ./lexicon { Lexicon }
import ./paging
import ./rebuild { Draft }
import ./replay { Report }
import ./rulebook { Rule, Rulebook }
import ./state { database, scholars_stamp, Revision, Stamp, State }
import ./write_inputs { EditQuery, NoBody, NoOptions }

// With the most rules and examples, a replay takes seconds, or minutes if every word has dozens of
// readings. The body has room for any rulebook, so one that grew rule by rule can be sent back.
const replaying = http.Options { max_body: 20_000_000, cpu: 2s, time_limit: 10m }

pub fn add_routes(edit router: http.Router<Text>) {
  router.read("GET /rulebook", show_rulebook)

  // allow(mass-assignment): a scholar is meant to set every field of a rulebook.
  router.with(replaying, group => {
    group.write("PUT /rulebook", put_rulebook)
    group.write("PUT /rulebook/rules/:name", put_rule)
    group.write("POST /exceptions/:id/approve", approve_exception)
    group.write("POST /exceptions/:id/withdraw", withdraw_exception)
  })
}

data AtRevision is http.Query { revision: Size? = none }
data RulebookView is Json { revision: Int, rulebook: Rulebook }

fn show_rulebook(_: Cataloger, request: Request, wanted: AtRevision) -> RulebookView {
  database.read(request, state => {
    revision = wanted.revision else state.revision()
    if revision > state.revision() { fail error.not_found() }
    RulebookView { revision, rulebook: state.rulebook_at(revision) }
  })
}

// `base` is the revision that the scholar was looking at.
data EditOptions is http.Query { base: Size }

type Edit = rulebook(Size, Rulebook) | rule(Size, Rule) | exception(Text, Decision)

fn put_rulebook(
  scholar: Scholar,
  request: Request,
  query: EditQuery<EditOptions>,
  book: Rulebook,
) -> Response {
  revise(scholar, request, :rulebook(query.options.base, book), query.is_preview)
}

fn put_rule(
  scholar: Scholar,
  request: Request,
  name: Str,
  query: EditQuery<EditOptions>,
  rule: Rule,
) -> Response {
  error.check(rule.name == name, "the rule's name isn't the one in the path")
  revise(scholar, request, :rule(query.options.base, rule), query.is_preview)
}

fn approve_exception(
  scholar: Scholar,
  request: Request,
  id: Str,
  query: EditQuery<NoOptions>,
  _: NoBody,
) -> Response {
  revise(scholar, request, :exception(id, :approve), query.is_preview)
}

fn withdraw_exception(
  scholar: Scholar,
  request: Request,
  id: Str,
  query: EditQuery<NoOptions>,
  _: NoBody,
) -> Response {
  revise(scholar, request, :exception(id, :withdraw), query.is_preview)
}

fn revise(scholar: Scholar, request: Request, change: Edit, is_preview: Bool) -> Response {
  if is_preview {
    report = database.read(request, state => try_out(state, change))
    return http.json_of(200, history.preview(report))
  }

  var (report, draft) = prepare(request, change) catch refusal {
    // The edit may be refused only because this request has already made it. A write knows that by
    // its idempotency key, and then sends the first response again.
    return database.write(request, scholar.caller, (_, _) => fail refusal)
  }

  draft.finish(request, lexicon => database.write(request, scholar.caller, (state, tx) => {
    commit(edit state, change, report, lexicon, scholars_stamp(tx))
    http.json_of(200, history.view(state, state.revision(), paging.Wanted {}))
  }))
}

// These can each take seconds, so they're done before the write, where they hold up no other
// writer. The replay comes second, to leave less time for a decision on an example to overtake it.
fn prepare(request: Request, change: Edit) -> (Report, Draft) {
  var draft = database.read(request, state => Draft(trial(state, change)))
  draft.nearly_finish(request)
  (database.read(request, state => try_out(state, change)), draft)
}

// The state as the edit would leave its rules and exceptions.
fn trial(state: State, change: Edit) -> State {
  var edited = copy state
  apply(edit edited, change, Stamp { by: "trial", at: Moment.epoch() })
  edited
}

fn try_out(state: State, change: Edit) -> Report { replay.run(state, trial(state, change)) }

fn commit(edit state: State, change: Edit, report: Report, take lexicon: Lexicon, made: Stamp) {
  // An edit is saved only if no revision or decision on an example came during its replay.
  claim if succeeds {
    report.revision == (old state).revision()
      and report.examples == entry.approved_ids(old state.examples)
  }

  // The whole report is saved with it.
  claim if succeeds {
    state.revisions.row(report.revision + 1)?.tally == some(report.tally)
      and every it in report.changes {
        state.changes.row((report.revision + 1, it.0)) == some(it.1)
      }
  }

  number = state.revision() + 1
  if not report.is_current(state) or lexicon.revision != number {
    fail error.conflict(
      "the rules or the examples changed during the replay, so send it again",
      code: "overtaken",
    )
  }

  apply(edit state, change, made)
  state.revisions.insert(number, Revision { subject: change.subject(), made, tally: report.tally })
  for (example, difference) in report.changes {
    state.changes.insert((number, example), difference)
  }

  // This usually adds nothing. But `Draft.finish` can't wait for a submission that was cut off
  // during its write, and the store would refuse a lexicon that lacked it.
  lexicon.catch_up(state)
  state.set_lexicon(lexicon)
}

fn Edit.subject(self) -> state.Subject {
  match self {
    :rulebook(_, _) => :rulebook
    :rule(_, rule) => :rule(rule.name)
    :exception(id, :approve) => :approved_exception(id)
    :exception(id, :withdraw) => :withdrawn_exception(id)
  }
}

// Makes the edit, as part of the next revision.
fn apply(edit state: State, change: Edit, made: Stamp) {
  match change {
    :rulebook(base, book) => {
      check_base(state, base)
      save_rulebook(edit state, book)
    }
    :rule(base, rule) => {
      check_base(state, base)
      var book = state.rulebook()
      book.rules[error.found(book.rules.find_where(it => it.name == rule.name))] = rule
      save_rulebook(edit state, book)
    }
    :exception(id, decision) => {
      word = entry.decide(edit state.exceptions, id, decision, made).word
      if decision is :approve and entry.approved_count_for(state.exceptions, word) > 1 {
        fail error.conflict("withdraw this word's approved exception first", code: "has_exception")
      }
    }
  }
}

// Keeps a scholar from undoing an edit that they haven't seen.
fn check_base(state: State, base: Int) {
  if base > state.revision() or state.rulebooks.all().after(base).count() > 0 {
    fail error.conflict("the rulebook isn't as it was at revision {base}", code: "stale_base")
  }
}

fn save_rulebook(edit state: State, book: Rulebook) {
  _ = grammar.compile(book)
  state.rulebooks.insert(state.revision() + 1, book)
}
