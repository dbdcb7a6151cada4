// A slow model of titles and of the search by words. It has no index, and shares none of their
// code.
import json
import ./answer { Choice }
import ./letters { normalized }

pub const gap_characters = " \t\r\n.,;:!?()\"«»/[]“”„…\u{2013}\u{2014}\u{1802}\u{1803}"

fn is_gap(text: Str) -> Bool { text.char_list().all(it => gap_characters.contains("{it}")) }
fn is_number(text: Str) -> Bool { text.trim_chars(ascii_set("0123456789")).is_empty() }

pub fn kind_of(text: Str) -> Str {
  if is_gap(text) { "gap" } else if is_number(text) { "number" } else { "word" }
}

pub fn with_single_spaces(text: Str) -> Text {
  if text.contains("  ") { with_single_spaces(text.replace("  ", " ")) } else { text }
}

pub const separators: List<Text> = ["-", "\u{202f}", "\u{180e}", "\u{2010}", "\u{2011}"]

fn with_hyphens(take text: Text) -> Text {
  for separator in separators { text = text.replace(separator, "-") }
  text
}

fn runs_of(text: Str) -> List<Text> {
  text.char_list().chunks_by(it => is_gap("{it}")).map(run => Text.from_chars(run))
}

// An exception's word has to have as many pieces as there are words, and a letter of the last.
fn are_joined(runs: [Text], exceptions: [Text]) -> Bool {
  words = runs.filter(it => not it.is_blank())
  phrase = normalized(with_hyphens(words.join(" ")))
  words.all(it => kind_of(it) == "word")
    and not runs[0].is_blank()
    and not runs[runs.size - 1].is_blank()
    and runs.all(it => not it.is_blank() or it == " ".repeat(it.size))
    and exceptions.map(it => normalized(with_hyphens(it))).any(it => {
      it.words().count() == words.size and (phrase == it or phrase.starts_with("{it}-"))
    })
}

// `exceptions` has the words of the approved ones.
pub fn parts(text: Str, exceptions: [Text]) -> List<Text> {
  runs = runs_of(text)
  if runs.is_empty() { return [] }
  var count = runs.size
  while count > 1 and not are_joined(runs[..count], exceptions) { count -= 1 }
  first: List<Text> = [runs[..count].join("")]
  first + parts(runs[count..].join(""), exceptions)
}

// A submission that names a document.
pub data Filed { document: Text, text: Text }

// `exceptions` is as above, and `alone` has the candidates of each word and stem, at limit=64.
pub data Catalog { filed: List<Filed>, exceptions: List<Text>, alone: Map<Text, List<Choice>> }

// A word part, and then that part cut off before each hyphen.
fn forms_of(part: Str) -> List<Text> {
  pieces = with_hyphens(with_single_spaces(part)).split('-').list()
  List
    .filled_by(pieces.size, cut => pieces[..pieces.size - cut].join("-"))
    .filter(it => not it.is_empty())
}

pub fn Catalog.new(
  filed: [Filed],
  exceptions: [Text],
  candidates_of: fn(Str) -> List<Choice>,
) -> Catalog {
  var alone = Map<Text, List<Choice>>()
  for part in filed.flat_map(it => parts(it.text, exceptions)) {
    if kind_of(part) != "word" { continue }
    for form in forms_of(part) { _ = alone.get_or_insert_by(form, () => candidates_of(form)) }
  }

  Catalog { filed, exceptions, alone }
}

// Whatever a reader might look for, finished or not.
pub fn Catalog.spellings(self) -> List<Text> {
  @alone.values()
    .flat_map(choices => choices.flat_map(it => runs_of(it.spelling)))
    .filter(it => not is_gap(it))
}

// Every way in which the document matches, as whether it's by a stem, its rank, and its age.
fn Catalog.matches(self, document: Str, word: Str) -> List<(Bool, Int, Int)> {
  var found = List<(Bool, Int, Int)>()
  for age, it in @filed {
    if it.document != document { continue }
    for run in runs_of(it.text) {
      is_piece = with_hyphens(run).split('-').any(piece => piece == word)
      if is_number(word) and kind_of(run) == "word" and is_piece { found.push((true, 1, age)) }
    }

    for part in parts(it.text, @exceptions) {
      if kind_of(part) == "number" and part == word { found.push((false, 1, age)) }
      if kind_of(part) != "word" { continue }
      for cut, form in forms_of(part) {
        for at, choice in @alone.get(form) else panic("every form is spelled") {
          if choice.uncovered.is_empty() and " {choice.spelling} ".contains(" {word} ") {
            found.push((cut > 0, at + 1, age))
          }
        }
      }
    }
  }

  found
}

// The different words and numbers that a reader's text asks for.
pub fn sought_in(text: Str) -> List<Text> {
  var sought = List<Text>()
  for run in runs_of(normalized(text)) {
    if is_gap(run) { continue }
    is_range = is_number(run.replace("-", "")) and not "-{run}-".contains("--")
    for word in runs_of(if is_range { run.replace("-", " ") } else { run }) {
      if not is_gap(word) { sought.push_unique(word) }
    }
  }

  sought
}

// The JSON of each document that's found by these different, normalized words.
pub fn Catalog.search(self, words: [Text]) -> List<Text> {
  var found = List<(Int, Int, List<Char>, Text)>()
  for document in Set.of(@filed.map(it => it.document)) {
    best = words.filter_map(word => @matches(document, word).sorted().first())
    if best.size < words.size { continue }
    shown = List.filled_by(words.size, at => {
      (stem, rank, age) = best[at]
      json.object()
        .put("word", words[at])
        .put("text", @filed[age].text)
        .put("rank", rank)
        .put("stem", stem)
        .finish()
    })

    item = `{"document":` + json.quote(document) + `,"matches":[` + shown.join(",") + "]}"
    found.push((best.count(it => it.0), best.sum(it => it.1), document.char_list(), item))
  }

  found.sorted().map(it => it.3)
}
