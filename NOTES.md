# Notes

## Open questions
None.

## What must always hold
1. The text that I submitted is kept exactly as I sent it.
2. A letter that no rule covers is marked. It's never dropped or passed off as a Cyrillic spelling.
3. An approved exception comes before anything that the general rules give.
4. I'm shown every reading that the rules allow, or I'm told that the list was cut short.
5. The steps that I'm shown really lead from my word to the spelling.
6. No edit takes effect without a report of which approved examples it changed, and where their
   derivations parted.
7. Only a scholar changes the rules, or approves an example or an exception. A withdrawal is final.
8. A request marked as a preview never changes the rules, the catalog or a role.
9. Readers find a document by just the finished spellings that today's rules and exceptions give its
   words.
10. A title's parts, joined, are exactly what I sent.
11. Each word in a title is spelled as it is alone, unless an approved exception joins it to its
    neighbors.
12. Searching by words lists, once each, just the documents that match every word by today's rules
    and exceptions.
13. A word gets the same candidates, and its document is found by the same searches, whether it was
    typed with `-`, U+202F, U+180E, U+2010 or U+2011.
14. Of the admins that `ADMIN_NAME` has added, only the one in charge now can demote another admin.
15. A write that has a parameter or a body that it doesn't take changes nothing.
16. A report marks uncovered letters just as an answer does.

## Other rules
- The service starts with an empty rulebook, and scholars supply everything.
- If an earlier release left several admins in charge, they stay so until a start names one of them or
  adds another. If a start names one and can't save that, as on a full disk, it exits.
- Scholars' costs rank the readings. The cheapest comes first, after any that rest on an exception.
- An edit that breaks an approved example is saved, and its report says what broke.
- Only a hyphen marks a suffix. So an ending that's written without one needs a rewrite rule, and a
  hyphenated compound needs an exception.
- Those four separators are hyphens in every romanized word, however old. In a rulebook they're still
  letters, so a rule that looks for one no longer finds it in a word.
- Exceptions that were approved when their separators made them different words, such as `sin-e` and
  `sin⟨180E⟩e`, all stay in force, ahead of the general rules, until a scholar withdraws them. One that
  was typed with `-` comes first, and then the oldest proposal.
- A word without candidates is shown in a title's `line` as it was typed, separators and all.
- A sought number matches, by the stem and at rank 1, a word that has it as a piece between hyphens.
  That's the word as typed between gaps, even if an exception joins it to others.
- The search is public. Anyone, without signing in, can find the submissions that name a document.
- A `text` has 1 to 64 characters. It isn't trimmed, so a stray space is an uncovered letter in its
  answer. Only the search by words reads it as a title.
- A title is divided and measured as it was typed, before any words are joined. So a joined part may
  have over 64 characters.
- A title is divided at its gaps first, so an exception whose word has punctuation in it, such as a dash
  or a bracket, is used only for a `text`.
- An exception joins words only if it has single spaces between them, and covers some of the last.
  It never joins a number.
- A request with both `text` and `title`, or neither, gets the field `text` in its 400. A search with
  both `spelling` and `words`, or neither, gets `spelling`.
- If a write has parameters that it doesn't take, its 400 names the first, whatever else is wrong with
  its input. Where `{}` may stand for no body, it may have white space, and any `content-type`.
- A search's words are put in lower case and NFC before they're divided. They may be of any length
  within its 500 characters.
- A page of documents goes on from the last one's place in the order. If an edit or a submission
  moves a document past that place between pages, it's missed or shown again.
- A letter is one Unicode character after NFC. An accent that doesn't compose is a letter of its own.
- Spellings are given in lower case, even an exception's.
- Of two readings with one spelling, the better one's steps and marks are shown. If it has a mark,
  the search leaves that spelling out, even if the other has none.
- A rule doesn't rewrite its own output, but sees it as a left context.
- A suffix that no entry fits is left as it is, and marked.
- Harmony changes neither an exception's letters nor an uncovered letter that no rule wrote.
- If exceptions cover both a stem and that stem with a suffix, the longer one comes first. The
  general rules' readings still follow them.
- An example's or an exception's spelling has to be Cyrillic, with any spaces or hyphens inside it.
- A proposal isn't edited. To correct one, propose another.
- To approve another exception for a word, with whichever separators, withdraw those that it has.
- An example needn't pass to be approved. It passes if its spelling is first, with nothing uncovered.
- An edit gets 409 if another edit lands while it's under way, or a change to the approved examples
  does once its replay has begun. If the code is `overtaken`, it can be sent again as it is.
- A submission with a document waits while an edit finishes, and during the edit if words come in
  over half as fast as it can spell them. If that takes 30 s, it gets 503 and isn't saved.
- At most 64 submissions with a document are worked on at once, and an edit waits for those.
- A title's answer is refused, and nothing is saved, if it needs over 1 GiB of memory or 64 MiB in
  the store. That takes words of hundreds of steps, and a lower `?limit=` gets through.
- An edit that takes over ten minutes saves nothing. Withdrawing examples needs no replay.
- An edit gets 413 and saves nothing if its report needs over 64 MiB in the store. That takes about
  10,000 changed examples whose spellings have some 200 letters or more.
- A kept answer stays as it is when the rules change, until someone respells it.
- A rulebook has at most 1,000 rules, 1,000 suffixes, 32 harmony rules and 200 classes, and a rule
  has at most 7 alternatives, each costing 0 to 1,000 (1 if it isn't given). At most 10,000 examples
  are approved at a time.
