// Gathers the submissions that match a reader's words into documents, and puts those in order.
import ./lexicon { Match }

// A submission, with its best match for each sought word.
pub data Lead { id: Text, document: Text, matches: List<Match?> }

// A document's best match for one word. `lead` is a position among the leads.
pub data Evidence { lead: Int, how: Match }

// A document's place in the order, where lower comes first.
pub data Standing { stems: Int, ranks: Int, document: Text }
pub Standing is Ordered

// It has evidence for each sought word, in order.
pub data Finding { standing: Standing, evidence: List<Evidence> }

spec fn Lead.has_match(self, word: Int) -> Bool { @matches.get(word) is some(some(_)) }

// Each word matches in at least one of the document's leads.
spec fn matches_all(document: Text, leads: [Lead], word_count: Int) -> Bool {
  every word in 0..word_count {
    any lead in leads { lead.document == document and lead.has_match(word) }
  }
}

// The documents that match all of the words, best first. The oldest lead has to come first.
pub fn findings(leads: [Lead], word_count: Size) -> List<Finding> {
  claim every it in result { matches_all(it.standing.document, leads, word_count) }
  claim every lead in leads {
    if matches_all(lead.document, leads, word_count) {
      any it in result { it.standing.document == lead.document }
    }
  }

  // None is listed twice.
  claim every document: Text { result.count(it => it.standing.document == document) <= 1 }

  groups = by_document(leads)
  var found = List<Finding>()
  for document, own in groups {
    invariant every name: Text {
      found.count(it => it.standing.document == name) <= if _rest.has(name) { 0 } else { 1 }
    }

    invariant every name, _ in groups {
      _rest.has(name)
        or not matches_all(name, leads, word_count)
        or any it in found { it.standing.document == name }
    }

    if finding_for(document, leads, own, word_count) is some(it) { found.push(it) }
  }

  found.sort_with((a, b) => a.standing < b.standing)
  found
}

// `own` has the positions of just this document's leads.
spec fn are_leads_of(document: Text, leads: [Lead], own: [Int]) -> Bool {
  (every at in own { 0 <= at < leads.size and leads[at].document == document })
    and every at, lead in leads { lead.document != document or own.has(at) }
}

fn by_document(leads: [Lead]) -> Map<Text, List<Int>> {
  claim every lead in leads { result.has(lead.document) }
  claim every document, own in result { are_leads_of(document, leads, own) }

  var groups = Map<Text, List<Int>>()
  for at, lead in leads {
    invariant every earlier in leads[..at] { groups.has(earlier.document) }
    invariant every document, own in groups { are_leads_of(document, leads[..at], own) }

    groups.get_or_insert(lead.document, []).push(at)
  }

  groups
}

fn finding_for(document: Text, leads: [Lead], own: [Int], word_count: Size) -> Finding? {
  proved require are_leads_of(document, leads, own)
  claim (result is not none) == matches_all(document, leads, word_count)
  claim if result is some(it) { it.standing.document == document }

  var evidence = List<Evidence>()
  for word in 0..word_count { evidence.push(try best_evidence(leads, own, word)) }

  stems = evidence.count(it => it.how.stem)
  ranks = evidence.sum(it => it.how.rank)
  Finding { standing: Standing { stems, ranks, document }, evidence }
}

fn best_evidence(leads: [Lead], own: [Int], word: Int) -> Evidence? {
  claim (result is not none) == any at in own { leads[at].has_match(word) }

  var best: Evidence? = none
  for lead in own {
    how = leads[lead].matches[word] else continue
    if best is some(earlier) and not is_better(how, earlier.how) { continue }
    best = Evidence { lead, how }
  }

  best
}

fn is_better(a: Match, b: Match) -> Bool { (a.stem, a.rank) < (b.stem, b.rank) }
