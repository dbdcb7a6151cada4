// Builds an edit's lexicon while catalogers go on submitting words and titles.
//
// A write only has time to spell a few words, which may be less than one title. So the edit has to
// catch up with the catalog first, and no submission may be on its way when it's saved. An import
// may be faster than the new rules can spell, and is then made to wait between rounds.
import error
import semaphore
import tasks
import server/http { Request }
import ./lexicon { Lexicon }
import ./speller { Speller }
import ./state { database, State }

// This has one permit. An edit holds it to keep new documents out.
pub locked port Intake = semaphore.Semaphore

// A submission that has got in holds one of these until it's saved, and an edit takes them all.
pub locked port Lanes = semaphore.Semaphore
pub const lane_count = 64

fn cut_off() -> error.Error {
  error.unavailable("the wait for an edit's rebuilding of the search was cut off")
}

// allow(may-not-terminate): the count goes down from at most `lane_count`.
fn with_lanes<R: Owned>(count: Size, work: fn() -> R fails error.Error) -> R fails error.Error {
  if count == 0 { return work() }
  semaphore.with_permit(Lanes, () => with_lanes(count - 1, work)) catch tasks.CancelReason(_) {
    fail cut_off()
  }
}

fn with_intake_closed<R: Owned>(work: fn() -> R fails error.Error) -> R {
  semaphore.with_permit(Intake, () => with_lanes(lane_count, work)) catch tasks.CancelReason(_) {
    fail cut_off()
  }
}

// No edit is saved while `submit` runs.
pub fn with_intake_open<R: Owned>(submit: fn() -> R fails error.Error) -> R {
  semaphore.with_permit(Intake, () => {}) catch _ { fail cut_off() }
  with_lanes(1, submit)
}

// Work is counted as in `Lexicon.add_missing`, so a round is no longer for titles than for words.
// It's short, since a fast import can bring hundreds of times its work before it ends.
const round_size = 100

pub type Draft { lexicon: Lexicon, rules: Frozen<Speller> }

// `edited` has the edit's rules and exceptions, but not yet its revision.
pub fn Draft.new(edited: State) -> Draft {
  Draft { lexicon: Lexicon(edited.revision() + 1), rules: Frozen.of(Speller(edited)) }
}

// This is 0 only if it has every submission, or has been overtaken and so won't be saved. The new
// words are an estimate, since the lexicon in force has removed documents and other exceptions.
fn Draft.work_left(self) -> Int {
  state = database.state()
  missing = @lexicon.missing_count(state.value)
  if missing == 0 or state.revision() >= @lexicon.revision { return 0 }
  missing + max(Lexicon.in_force(state.value).word_count() - @lexicon.word_count(), 0)
}

fn Draft.after_round(self, request: Request, work: Int = round_size) -> Draft {
  database.read(request, state => {
    var next = copy self
    next.lexicon.add_missing(state, @rules.value, work)
    next
  })
}

// Leaves about one round's work. Submissions may undo half of what's done, and past that they wait.
// So the work that's `allowed` to be left falls with every round, however fast they come.
pub fn Draft.nearly_finish(edit self, request: Request) {
  var allowed = @work_left()
  while allowed > round_size and @work_left() > round_size {
    decreases allowed

    self = @after_round(request)
    allowed = @regain_schedule(request, allowed - round_size / 2)
  }
}

// Does rounds with the intake closed for as long as too much is left, and returns what's allowed
// after those. The submissions that waited for one round get in before the next, so this ends only
// because each round outdoes them.
fn Draft.regain_schedule(edit self, request: Request, allowed: Int) -> Int {
  claim if succeeds { result <= allowed }

  var still_allowed = allowed, left_before: Int? = none
  while @work_left() > max(still_allowed, round_size) {
    (work, left) = with_intake_closed(() => {
      size = size_to_outdo(arrived: left_before.map(it => @work_left() - it) else 0)
      self = @after_round(request, size)
      (size, @work_left())
    })

    // It had caught up, so only the submissions that waited for this round are left.
    if left == 0 { return min(still_allowed, 0) }
    still_allowed -= work / 2
    left_before = left
  }

  still_allowed
}

fn size_to_outdo(arrived: Int) -> Size {
  claim result - arrived >= round_size / 2 and result >= round_size

  max(round_size, 2 * arrived)
}

// When `save` is called, the lexicon has every submission that's known to have been saved. One that
// was cut off during its write has given up its lane, and may yet be saved ahead of the edit.
pub fn Draft.finish<R: Owned>(
  edit self,
  request: Request,
  save: fn(Lexicon) -> R fails error.Error,
) -> R {
  @nearly_finish(request)
  with_intake_closed(() => {
    while @work_left() > 0 { self = @after_round(request) }
    save(@lexicon)
  })
}
