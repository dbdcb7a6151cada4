// Gathers the submissions that match a reader's words into documents, and puts those in order.
import ./lexicon { Match }

// A submission, with its best match for each sought word.
pub data MatchedSubmission { id: Text, document: Text, matches: List<Match?> }

// A document's best match for one word. `source` is the position of the submission that has it.
pub data Evidence { source: Int, how: Match }

// A document's place in the order, where lower comes first.
pub data Standing { stems: Int, ranks: Int, document: Text }
pub Standing is Ordered

// It has evidence for each sought word, in order.
pub data Finding { standing: Standing, evidence: List<Evidence> }

spec fn MatchedSubmission.has_match(self, word: Int) -> Bool { @matches.get(word) is some(some(_)) }

// Each word matches in at least one of the document's submissions.
spec fn matches_all(document: Text, submissions: [MatchedSubmission], word_count: Int) -> Bool {
  every word in 0..word_count {
    any submission in submissions {
      submission.document == document and submission.has_match(word)
    }
  }
}

// The documents that match all of the words, best first. The oldest submission has to come first.
pub fn findings(submissions: [MatchedSubmission], word_count: Size) -> List<Finding> {
  claim every it in result { matches_all(it.standing.document, submissions, word_count) }
  claim every submission in submissions {
    if matches_all(submission.document, submissions, word_count) {
      any it in result { it.standing.document == submission.document }
    }
  }

  // None is listed twice.
  claim every document: Text { result.count(it => it.standing.document == document) <= 1 }

  groups = by_document(submissions)
  var found = List<Finding>()
  for document, own in groups {
    invariant every name: Text {
      found.count(it => it.standing.document == name) <= if _rest.has(name) { 0 } else { 1 }
    }

    invariant every name, _ in groups {
      _rest.has(name)
        or not matches_all(name, submissions, word_count)
        or any it in found { it.standing.document == name }
    }

    if finding_for(document, submissions, own, word_count) is some(it) { found.push(it) }
  }

  found.sort_with((a, b) => a.standing < b.standing)
  found
}

// `own` has the positions of just this document's submissions.
spec fn are_positions_of(document: Text, submissions: [MatchedSubmission], own: [Int]) -> Bool {
  (every at in own {
    0 <= at < submissions.size and submissions[at].document == document
  }) and every at, submission in submissions { submission.document != document or own.has(at) }
}

fn by_document(submissions: [MatchedSubmission]) -> Map<Text, List<Int>> {
  claim every submission in submissions { result.has(submission.document) }
  claim every document, own in result { are_positions_of(document, submissions, own) }

  var groups = Map<Text, List<Int>>()
  for at, submission in submissions {
    invariant every earlier in submissions[..at] { groups.has(earlier.document) }
    invariant every document, own in groups { are_positions_of(document, submissions[..at], own) }

    groups.get_or_insert(submission.document, []).push(at)
  }

  groups
}

fn finding_for(
  document: Text,
  submissions: [MatchedSubmission],
  own: [Int],
  word_count: Size,
) -> Finding? {
  proved require are_positions_of(document, submissions, own)
  claim (result is not none) == matches_all(document, submissions, word_count)
  claim if result is some(it) { it.standing.document == document }

  var evidence = List<Evidence>()
  for word in 0..word_count { evidence.push(try best_evidence(submissions, own, word)) }

  stems = evidence.count(it => it.how.stem)
  ranks = evidence.sum(it => it.how.rank)
  Finding { standing: Standing { stems, ranks, document }, evidence }
}

fn best_evidence(submissions: [MatchedSubmission], own: [Int], word: Int) -> Evidence? {
  claim (result is not none) == any at in own { submissions[at].has_match(word) }

  var best: Evidence? = none
  for source in own {
    how = submissions[source].matches[word] else continue
    if best is some(earlier) and not is_better(how, earlier.how) { continue }
    best = Evidence { source, how }
  }

  best
}

fn is_better(a: Match, b: Match) -> Bool { (a.stem, a.rank) < (b.stem, b.rank) }
