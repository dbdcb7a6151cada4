// Reading the revisions, and the report of what each one changed.
import error
import format
import json { Json }
import server/http { Request }
import server/verbs { Verbs }
import ./access { Cataloger }
import ./comparison { Difference }
import ./paging { Page, Wanted }
import ./replay { Change, Report, Tally }
import ./state { database, Revision, Stamp, State, Subject }

pub fn add_routes(edit router: http.Router<Text>) {
  router.read("GET /revisions", list)
  router.read("GET /revisions/:number", show)
}

data ChangeView { example: Text, word: Text, expected: Text, difference: format.Flat<Difference> }
ChangeView is Json { writes_null = true }

fn change_view(example: Str, change: Change) -> ChangeView {
  ChangeView {
    example,
    word: change.word,
    expected: change.expected,
    difference: format.Flat { value: change.difference },
  }
}

// A list of revisions leaves out their changes.
pub data RevisionView {
  revision: Int,
  subject: Subject,
  made: Stamp,
  tally: Tally,
  changes: Page<ChangeView>?,
}

pub RevisionView is Json

fn summary(number: Int, row: Revision) -> RevisionView {
  RevisionView {
    revision: number,
    subject: row.subject,
    made: row.made,
    tally: row.tally,
    changes: none,
  }
}

pub fn view(state: State, number: Int, wanted: Wanted) -> RevisionView {
  row = error.found(state.revisions.get(number))
  changes = state.changes.all()
    .under(number)
    .page(wanted.from, wanted.limit, ((_, id), change) => change_view(id, change))
  RevisionView { ..summary(number, row), changes: paging.reply(changes) }
}

pub data Preview { tally: Tally, changes: Page<ChangeView> }
pub Preview is Json

// A preview isn't kept, so it has all of its changes on one page.
pub fn preview(report: Report) -> Preview {
  Preview {
    tally: report.tally,
    changes: Page {
      items: report.changes.map(((id, change)) => change_view(id, change)),
      next: none,
    },
  }
}

fn list(_: Cataloger, request: Request, wanted: Wanted) -> Page<RevisionView> {
  database.read(request, state => {
    newest_first = state.revisions.all().reversed()
    paging.reply(
      newest_first.page(wanted.from, wanted.limit, (number, row) => summary(number, row))
    )
  })
}

fn show(_: Cataloger, request: Request, number: Int, wanted: Wanted) -> RevisionView {
  database.read(request, state => view(state, number, wanted))
}
