// The search's index, which has the spellings that one revision gives the documents' words.
//
// It's worked out at each start, and isn't saved. An edit may change a million of its entries,
// which is too many for one change to the store. So it's a single value, which an edit builds
// beforehand and then puts in the old one's place.
import settings
import ./speller { Speller }
import ./spelling { Spellings }
import ./state { State, Submission }

// A word's finished spellings, each with its place among all of the candidates, counting from 1.
pub type Ranks = List<(Text, Int)>

pub fn ranks_of(spellings: Spellings) -> Ranks {
  // A spelling with an uncovered letter keeps its place, but finds nothing.
  claim every spelling: Text {
    every rank: Int {
      result.has((spelling, rank))
        == (spellings.candidates.get(rank - 1) is some(it)
          and it.spelling == spelling
          and it.uncovered.is_empty())
    }
  }

  var ranks = Ranks()
  for at, candidate in spellings.candidates {
    if candidate.uncovered.is_empty() { ranks.push((candidate.spelling, at + 1)) }
  }

  ranks
}

// Copies of a lexicon share its full blocks, so a submission only copies the open one. A search
// makes one lookup in each.
const block_size = 64

// Some submissions, in the order of their ids. `at` is a position in `ids`.
type Block { ids: List<Text> = [], by_spelling: Map<Text, List<Place>> = Map() }
type Place { at: Int, rank: Int }

// It has each submission that named a document, up to `last_id`. The document may be gone by now.
pub type Lexicon {
  pub readonly revision: Int,
  last_id: Text = "",
  full: List<Frozen<Block>> = [],
  open: Block = Block {},
}

pub fn Lexicon.new(revision: Int) -> Lexicon { Lexicon { revision } }

pub fn Lexicon.of(state: State) -> Lexicon {
  var lexicon = Lexicon(state.revision())
  lexicon.catch_up(state)
  lexicon
}

// main gives the first one, which it can't put in the State: a store that starts on a full disk
// takes no change, and still has to be searched.
pub fn Lexicon.in_force(state: State) -> Frozen<Lexicon> {
  state.lexicons.get(0) else settings.Given<Lexicon>.get()
}

pub fn Lexicon.add(edit self, id: Str, ranks: Ranks) {
  if id <= @last_id { panic("later submissions have later ids") }
  for (spelling, rank) in ranks {
    @open.by_spelling.get_or_insert(spelling, []).push(Place { at: @open.ids.size, rank })
  }

  @open.ids.push(id)
  @last_id = id
  if @open.ids.size == block_size { @full.push(Frozen.of(replace(edit @open, Block {}))) }
}

// How many submissions with a document have come since its last.
pub fn Lexicon.missing_count(self, state: State) -> Int {
  state.documents.all().after(@last_id).count()
}

// Adds those submissions, as the state's rules and exceptions spell them.
pub fn Lexicon.catch_up(edit self, state: State) {
  count = @missing_count(state)
  var known = Known()
  if count > 0 { @add_missing(state, Speller(state), edit known, count) }
}

// The words that have been spelled, since many documents may have the same one. What's Frozen
// doesn't count toward a request's limit on memory.
pub type Known = Map<Text, Frozen<Ranks>>

// Adds the first `limit` of them.
pub fn Lexicon.add_missing(edit self, state: State, rules: Speller, edit known: Known, limit: Int) {
  for id in state.documents.all().after(@last_id).limit(limit).keys() {
    Submission { text: word, is_title, .. } = state.linked_submission(id)
    if is_title {
      @add(id, [])
      continue
    }

    @add(id, known.get_or_insert_by(word, () => Frozen.of(ranks_of(rules.spell(word)))).value)
  }
}

// The id of each submission that has this spelling, in order, with its rank.
pub fn Lexicon.find(self, spelling: Str) -> List<(Str, Int)> {
  var found = List<(Str, Int)>()
  for block in @full { found.append(block.find(spelling)) }
  found + @open.find(spelling)
}

fn Block.find(self, spelling: Str) -> List<(Str, Int)> {
  places = @by_spelling.get(spelling) else return []
  places.map(it => (@ids[it.at][..], it.rank))
}
