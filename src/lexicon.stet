// The search's index, which has the spellings that one revision gives the documents' words.
//
// It's worked out at each start, and isn't saved. An edit may change a million of its entries,
// which is too many for one change to the store. So it's a single value, which an edit builds
// beforehand and then puts in the old one's place.
import settings
import ./blocks { Blocks }
import ./letters { hyphenated, normalized_word }
import ./numbering { Numbering }
import ./speller { Speller }
import ./spelling { Spellings }
import ./state { Sent, State }
import ./title { numbers_in, single_spaced, stems_of }

// A word's finished spellings, each with its place among all of the candidates, counting from 1.
pub type Ranks = List<(Text, Int)>

pub fn ranks_of(spellings: Spellings) -> Ranks {
  // A spelling with an uncovered letter keeps its place, but finds nothing.
  claim every spelling: Text {
    every rank: Int {
      result.has((spelling, rank))
        == (spellings.candidates.get(rank - 1) is some(it)
          and it.spelling == spelling
          and it.uncovered.is_empty())
    }
  }

  var ranks = Ranks()
  for at, candidate in spellings.candidates {
    if candidate.uncovered.is_empty() { ranks.push((candidate.spelling, at + 1)) }
  }

  ranks
}

// What a submission is found by. The search by a spelling takes its `text`, which a title doesn't
// have, and the search by words takes the rest. `inner_numbers` are pieces of its words. A W is a
// word that has to be spelled: first its text, and in the end its id in a lexicon.
pub data Terms<W> {
  text: W? = none,
  words: List<W> = [],
  stems: List<W> = [],
  numbers: List<Text> = [],
  inner_numbers: List<Text> = [],
}

pub fn terms_of(rules: Speller, sent: Sent) -> Terms<Text> {
  match sent {
    :word(text) => Terms { ..terms_of_parts(rules, text), text }
    :title(text) => terms_of_parts(rules, text)
  }
}

fn terms_of_parts(rules: Speller, text: Str) -> Terms<Text> {
  var terms = Terms<Text> {}
  for part in rules.parts_of(text) {
    match part.kind {
      :word => {
        word = single_spaced(part.text)
        for stem in stems_of(hyphenated(word)) { terms.stems.push(stem) }
        terms.inner_numbers.append(numbers_in(word))
        terms.words.push(word)
      }
      :number => terms.numbers.push(part.text)
      :gap => {}
    }
  }

  terms
}

pub fn Terms.map<W, New: Owned>(self, convert: fn(W) -> New) -> Terms<New> {
  Terms {
    text: @text.map(convert),
    words: @words.map(convert),
    stems: @stems.map(convert),
    numbers: @numbers,
    inner_numbers: @inner_numbers,
  }
}

pub data RankedWord { text: Text, ranks: Ranks }

// Each submission copies the lexicon's open blocks, which have under this many words or listings.
const block_size = 64

// A word's position among those that the lexicon has spelled.
type WordId = Int

// The spellings of one block of words. A search looks in each block.
type Places = Map<Text, List<Place>>

// `is_piece` means that it's just one of the pieces between a candidate's spaces.
type Place { word: WordId, rank: Int, is_piece: Bool }

// `id` is the submission's.
type Listing { id: Text, terms: Terms<WordId> }

// It has each submission that named a document, up to `last_id`. The document may be gone by now.
// Titles repeat their words a great deal, so it spells each word once, and listings refer to that.
pub type Lexicon {
  pub readonly revision: Int,
  last_id: Text = "",
  word_ids: Numbering = Numbering(),
  places: Blocks<Places> = Blocks(Places()),
  listings: Blocks<List<Listing>> = Blocks(List<Listing>()),
}

pub fn Lexicon.new(revision: Int) -> Lexicon { Lexicon { revision } }

pub fn Lexicon.of(state: State) -> Lexicon {
  var lexicon = Lexicon(state.revision())
  lexicon.catch_up(state)
  lexicon
}

// main gives the first one, which it can't put in the State: a store that starts on a full disk
// takes no change, and still has to be searched.
pub fn Lexicon.in_force(state: State) -> Frozen<Lexicon> {
  state.lexicons.get(0) else settings.Given<Lexicon>.get()
}

// `ranks_for` is only asked about the words that are new.
fn Lexicon.add(edit self, id: Str, terms: Terms<Text>, ranks_for: fn(Str) -> Ranks) {
  learned = terms.map(word => @learn(word, ranks_for))
  @add_listing(id, learned)
}

pub fn Lexicon.add_ranked(edit self, id: Str, terms: Terms<RankedWord>) {
  learned = terms.map(word => @learn(word.text, _ => word.ranks))
  @add_listing(id, learned)
}

fn Lexicon.add_listing(edit self, id: Str, take terms: Terms<WordId>) {
  if id <= @last_id { panic("later submissions have later ids") }
  @listings.open.push(Listing { id, terms })
  @last_id = id
  if @listings.open.size == block_size { @listings.begin([]) }
}

// Returns the word's id, and adds its spellings if it's new.
fn Lexicon.learn(edit self, text: Str, ranks_for: fn(Str) -> Ranks) -> WordId {
  key = normalized_word(text)
  if @word_ids.get(key) is some(known) { return known }
  word = @word_ids.add(key)
  for (spelling, rank) in ranks_for(text) {
    @places.open.get_or_insert(spelling, []).push(Place { word, rank, is_piece: false })
    if not spelling.has(' ') { continue }
    for piece in spelling.split(' ') {
      @places.open.get_or_insert(piece, []).push(Place { word, rank, is_piece: true })
    }
  }

  if @word_count() % block_size == 0 { @places.begin(Places()) }
  word
}

// How many different words it has spelled.
pub fn Lexicon.word_count(self) -> Size { @word_ids.size }

// How many submissions with a document have come since its last.
pub fn Lexicon.missing_count(self, state: State) -> Int {
  state.documents.all().after(@last_id).count()
}

// Adds those submissions, as the state's rules and exceptions spell them.
pub fn Lexicon.catch_up(edit self, state: State) {
  if @missing_count(state) > 0 { @add_missing(state, Speller(state), Int.max_value()) }
}

// Adds the first of them, until it has done this much work. Each submission counts as one, and so
// does each word that's new.
pub fn Lexicon.add_missing(edit self, state: State, rules: Speller, work: Int) {
  known = @word_count()
  for added, id in state.documents.all().after(@last_id).limit(work).keys() {
    if added + @word_count() - known >= work { break }
    terms = terms_of(rules, state.linked_submission(id).sent())
    @add(id, terms, word => ranks_of(rules.spell(word)))
  }
}

// One sought spelling's best rank in each word that has it, by the word's id.
type Lookup { by_word: List<Int?> }

fn Lexicon.look_up(self, spelling: Str, with_pieces: Bool) -> Lookup {
  var by_word = List<Int?>.filled(@word_count(), none)
  @places.for_each(block => {
    // A word's places are in the order of their ranks, so its first is its best.
    for place in block.get(spelling) else return {
      if by_word[place.word] is none and (with_pieces or not place.is_piece) {
        by_word[place.word] = place.rank
      }
    }
  })

  Lookup { by_word }
}

fn Lookup.best_rank(self, words: [WordId]) -> Int? {
  var best: Int? = none
  for word in words {
    if @by_word[word] is some(rank) { best = min(rank, best else rank) }
  }

  best
}

// Goes through the listings from the oldest, and returns what `pick` makes of each.
fn Lexicon.pick<T: Owned>(self, pick: fn(Listing) -> T?) -> List<T> {
  var picked = List<T>()
  @listings.for_each(block => picked.append(block.filter_map(pick)))
  picked
}

// The id of each submission whose `text` has this spelling, in order, with its rank.
pub fn Lexicon.find(self, spelling: Str) -> List<(Text, Int)> {
  lookup = @look_up(spelling, with_pieces: false)
  @pick(listing => {
    rank = try lookup.by_word[try listing.terms.text]
    some((listing.id, rank))
  })
}

// How a submission matches a sought word. `stem` is true if only a word's stem does, or a number in
// it.
pub data Match { stem: Bool, rank: Int }

// Each submission that matches any of these words, in order, with its best match for each of them.
pub fn Lexicon.find_words(self, sought: [Text]) -> List<(Text, List<Match?>)> {
  lookups = sought.map(word => @look_up(word, with_pieces: true))
  @pick(listing => {
    matches = List.filled_by(sought.size, at => best_match(listing.terms, sought[at], lookups[at]))
    if matches.any(it => it is not none) { some((listing.id, matches)) } else { none }
  })
}

fn best_match(terms: Terms<WordId>, sought: Str, lookup: Lookup) -> Match? {
  if terms.numbers.any(it => it == sought) { return Match { stem: false, rank: 1 } }
  if lookup.best_rank(terms.words) is some(rank) { return Match { stem: false, rank } }
  if terms.inner_numbers.any(it => it == sought) { return Match { stem: true, rank: 1 } }
  Match { stem: true, rank: try lookup.best_rank(terms.stems) }
}
