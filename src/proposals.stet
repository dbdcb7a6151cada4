// Proposing and listing examples and exceptions, and deciding on examples. A decision on an
// exception changes the rules, so it's in revisions.stet.
import json { Json }
import server/http { Created, Reply, Request, Response }
import server/saved_state { Tx }
import server/verbs { Verbs }
import ./access { Cataloger, Scholar }
import ./entry { Decision, Entries, Entry, Status }
import ./letters { Spelling, Word }
import ./paging { Page, Wanted }
import ./rulebook { Note }
import ./state { database, scholars_stamp, stamp, Stamp }
import ./write_inputs { NoBody, NoOptions, WriteQuery }

pub fn add_routes(edit router: http.Router<Text>) {
  router.write("POST /exceptions", propose_exception)
  router.read("GET /exceptions", list_exceptions)
  router.write("POST /examples", propose_example)
  router.read("GET /examples", list_examples)
  router.write("POST /examples/:id/approve", approve_example)
  router.write("POST /examples/:id/withdraw", withdraw_example)
}

data EntryView is Json {
  id: Text,
  word: Text,
  spelling: Text,
  note: Text,
  status: Status,
  proposed: Stamp,
  approved: Stamp?,
  withdrawn: Stamp?,
}

fn view(id: Str, row: Entry) -> EntryView {
  Entry { word, spelling, note, proposed, approved, withdrawn } = row
  EntryView { id, word, spelling, note, status: row.status(), proposed, approved, withdrawn }
}

pub data Proposal is Json { word: Word, spelling: Spelling, note: Note = "" }

fn propose(edit entries: Entries, edit tx: Tx, proposal: Proposal) -> Response {
  Proposal { word, spelling, note } = proposal
  (id, row) = (tx.new_id(), Entry { word, spelling, note, proposed: stamp(tx) })
  entries.insert(id, row)
  Created(view(id, row)).respond()
}

data Filter is http.Query { status: Status? = none }

fn list(entries: Entries, filter: Filter, wanted: Wanted) -> Page<EntryView> {
  paging.reply(match filter.status {
    some(status) => entries
      .all_with_key(it => it.status, status.name)
      .page(wanted.from, wanted.limit, (id, row) => view(id, row))
    none => entries.all().page(wanted.from, wanted.limit, (id, row) => view(id, row))
  })
}

fn propose_exception(
  cataloger: Cataloger,
  request: Request,
  _: WriteQuery<NoOptions>,
  proposal: Proposal,
) -> Response {
  database.write(
    request,
    cataloger.caller,
    (state, tx) => propose(edit state.exceptions, edit tx, proposal),
  )
}

fn list_exceptions(
  _: Cataloger,
  request: Request,
  filter: Filter,
  wanted: Wanted,
) -> Page<EntryView> {
  database.read(request, state => list(state.exceptions, filter, wanted))
}

fn propose_example(
  cataloger: Cataloger,
  request: Request,
  _: WriteQuery<NoOptions>,
  proposal: Proposal,
) -> Response {
  database.write(
    request,
    cataloger.caller,
    (state, tx) => propose(edit state.examples, edit tx, proposal),
  )
}

fn list_examples(
  _: Cataloger,
  request: Request,
  filter: Filter,
  wanted: Wanted,
) -> Page<EntryView> {
  database.read(request, state => list(state.examples, filter, wanted))
}

fn approve_example(
  scholar: Scholar,
  request: Request,
  id: Str,
  _: WriteQuery<NoOptions>,
  _: NoBody,
) -> Response {
  decide_example(scholar, request, id, :approve)
}

fn withdraw_example(
  scholar: Scholar,
  request: Request,
  id: Str,
  _: WriteQuery<NoOptions>,
  _: NoBody,
) -> Response {
  decide_example(scholar, request, id, :withdraw)
}

fn decide_example(scholar: Scholar, request: Request, id: Str, decision: Decision) -> Response {
  database.write(request, scholar.caller, (state, tx) => {
    decided = entry.decide(edit state.examples, id, decision, scholars_stamp(tx))
    http.json_of(200, view(id, decided))
  })
}
