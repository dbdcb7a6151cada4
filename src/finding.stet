// Gathers the submissions that match a reader's words into documents, and puts those in order.
import ./lexicon { Match }

// A submission, with its best match for each sought word.
pub data Lead { id: Text, document: Text, matches: List<Match?> }

// A document's best match for one word. `lead` is a position among the leads.
pub data Evidence { lead: Int, how: Match }

// A document's place in the order, where lower comes first.
pub data Standing { stems: Int, ranks: Int, document: Text }
pub Standing is Ordered

// It has evidence for each sought word, in order.
pub data Finding { standing: Standing, evidence: List<Evidence> }

// The documents that match all of the words, best first. The oldest lead has to come first.
pub fn findings(leads: [Lead], word_count: Size) -> List<Finding> {
  positions = List.filled_by(leads.size, at => at)
  var found = List<Finding>()
  for document, own in positions.group_by(at => leads[at].document) {
    evidence = evidence_for_all(leads, own, word_count) else continue
    standing = Standing {
      stems: evidence.count(it => it.how.stem),
      ranks: evidence.sum(it => it.how.rank),
      document,
    }

    found.push(Finding { standing, evidence })
  }

  found.sort_with((a, b) => a.standing < b.standing)
  found
}

// `own` has the positions of one document's leads.
fn evidence_for_all(leads: [Lead], own: [Int], word_count: Size) -> List<Evidence>? {
  var all = List<Evidence>()
  for word in 0..word_count { all.push(try best_evidence(leads, own, word)) }
  all
}

fn best_evidence(leads: [Lead], own: [Int], word: Int) -> Evidence? {
  var best: Evidence? = none
  for lead in own {
    how = leads[lead].matches[word] else continue
    if best is some(earlier) and not is_better(how, earlier.how) { continue }
    best = Evidence { lead, how }
  }

  best
}

fn is_better(a: Match, b: Match) -> Bool { (a.stem, a.rank) < (b.stem, b.rank) }
