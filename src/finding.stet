// Gathers the submissions that match a reader's words into documents, and puts those in order.
import ./lexicon { Match }

// A submission, with its best match for each sought word.
pub data Lead { id: Text, document: Text, matches: List<Match?> }

// The submission in which a document best matches one word.
pub data Evidence { id: Text, how: Match }

// It has evidence for each sought word, in order.
pub data Finding { document: Text, evidence: List<Evidence> }

// A finding's place in the order, where lower comes first.
pub data Standing { stems: Int, ranks: Int, document: Text }
pub Standing is Ordered

pub fn Finding.standing(self) -> Standing {
  Standing {
    stems: @evidence.count(it => it.how.stem),
    ranks: @evidence.sum(it => it.how.rank),
    document: @document,
  }
}

// The documents that match all of the words, best first. The oldest lead has to come first.
pub fn findings(leads: [Lead], word_count: Size) -> List<Finding> {
  var found = List<Finding>()
  for document, its_leads in leads.group_by(lead => lead.document) {
    if evidence_for_all(its_leads, word_count) is some(evidence) {
      found.push(Finding { document, evidence })
    }
  }

  found.sort_by(it => it.standing())
  found
}

fn evidence_for_all(leads: [Lead], word_count: Size) -> List<Evidence>? {
  var all = List<Evidence>()
  for word in 0..word_count { all.push(try best_evidence(leads, word)) }
  all
}

fn best_evidence(leads: [Lead], word: Int) -> Evidence? {
  var best: Evidence? = none
  for lead in leads {
    how = lead.matches[word] else continue
    if best is some(earlier) and not is_better(how, earlier.how) { continue }
    best = Evidence { id: lead.id, how }
  }

  best
}

fn is_better(a: Match, b: Match) -> Bool { (a.stem, a.rank) < (b.stem, b.rank) }
