// Builds an edit's lexicon while catalogers go on submitting words.
//
// A write only has time to spell a few words, so the edit has to catch up with the catalog first.
// An import may be faster than the new rules can spell, and is then made to wait between rounds.
import error
import semaphore
import tasks
import server/http { Request }
import ./lexicon { Lexicon }
import ./speller { Speller }
import ./state { database, State }

// This has one permit. An edit holds it to keep new documents out.
pub locked port Intake = semaphore.Semaphore

fn with_intake_closed<R: Owned>(work: fn() -> R fails error.Error) -> R {
  semaphore.with_permit(Intake, work) catch tasks.CancelReason(_) {
    fail error.unavailable("the wait for an edit's rebuilding of the search was cut off")
  }
}

pub fn wait_for_intake() {
  with_intake_closed(() => {})
}

// This is more than the requests that run at once, so a round outdoes those that waited for it.
const round_size = 1_000

pub type Draft { lexicon: Lexicon, rules: Frozen<Speller> }

// `edited` has the edit's rules and exceptions, but not yet its revision.
pub fn Draft.new(edited: State) -> Draft {
  Draft { lexicon: Lexicon(edited.revision() + 1), rules: Frozen.of(Speller(edited)) }
}

// An edit that has been overtaken won't be saved, so it has nothing left to do.
fn Draft.words_left(self) -> Int {
  state = database.state()
  if state.revision() >= @lexicon.revision { 0 } else { @lexicon.missing_count(state.value) }
}

fn Draft.after_round(self, request: Request) -> Draft {
  database.read(request, state => {
    var next = copy self
    next.lexicon.add_missing(state, @rules.value, round_size)
    next
  })
}

// Leaves at most one round's words. Submissions may undo half of the work, and past that they wait.
pub fn Draft.nearly_finish(edit self, request: Request) {
  var on_schedule = @words_left()
  while @words_left() > round_size {
    self = if @words_left() > on_schedule {
      with_intake_closed(() => @after_round(request))
    } else {
      @after_round(request)
    }

    on_schedule -= round_size / 2
  }
}

// When `save` is called, the lexicon only lacks the words that were already on their way.
pub fn Draft.finish<R: Owned>(
  take self,
  request: Request,
  save: fn(Lexicon) -> R fails error.Error,
) -> R {
  @nearly_finish(request)
  with_intake_closed(() => {
    while @words_left() > 0 { self = @after_round(request) }
    save(@lexicon)
  })
}
