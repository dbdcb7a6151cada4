# Notes

## What must always hold
1. The word or title that I submitted is kept exactly as I sent it, and a title's parts, joined, are
   exactly that title.
2. A letter that no rule covers is marked, in an answer and in a report alike. It's never dropped or
   passed off as a Cyrillic spelling.
3. An approved exception comes before anything that the general rules give.
4. I'm shown every reading that the rules allow, or I'm told that the list was cut short.
5. The steps that I'm shown really lead from my word to the spelling.
6. No edit takes effect without a report of which approved examples it changed, and where their
   derivations parted.
7. Only a scholar changes the rules, or approves an example or an exception. A withdrawal is final.
8. A write changes nothing if it's marked as a preview, or has a parameter or a body that it doesn't
   take.
9. Readers find a document by just the finished spellings that today's rules and exceptions give its
   words. A search by words lists, once each, just the documents that match every word.
10. Each word in a title is spelled as it is alone, unless an approved exception joins it to its
    neighbors.
11. A word gets the same candidates, and its document is found by the same searches, whether it was
    typed with `-`, U+202F, U+180E, U+2010 or U+2011.
12. Of the admins that `ADMIN_NAME` has added, only the one in charge now can demote another admin.

## Other rules

### Spelling
- A letter is one Unicode character after NFC. An accent that doesn't compose is a letter of its own.
- Spellings are given in lower case, even an exception's.
- Only a hyphen marks a suffix. So an ending that's written without one needs a rewrite rule, and a
  hyphenated compound needs an exception.
- A rule doesn't rewrite its own output, but sees it as a left context.
- A suffix that no entry fits is left as it is, and marked.
- Harmony changes neither an exception's letters nor an uncovered letter that no rule wrote.
- If exceptions cover both a stem and that stem with a suffix, the longer one comes first. The
  general rules' readings still follow them.
- Of two readings with one spelling, the better one's steps and marks are shown. If it has a mark,
  the search leaves that spelling out, even if the other has none.

### Submissions and titles
- A `text` has 1 to 64 characters, and a `document` 1 to 500. A `text` isn't trimmed, so a stray space
  is an uncovered letter in its answer.
- A title is divided and measured as it was typed, before any words are joined. So a joined part may
  have over 64 characters, and an exception whose word has punctuation in it, such as a dash or a
  bracket, is used only for a `text`.
- An exception joins words only if it has single spaces between them, and covers some of the last.
  It never joins a number.
- A word without candidates is shown in a title's `line` as it was typed, separators and all.
- A title's answer is refused, and nothing is saved, if it needs over 1 GiB of memory or 64 MiB in
  the store. That takes words of hundreds of steps, and a lower `?limit=` gets through.
- A submission with a document waits while an edit finishes, and during the edit if words come in
  over half as fast as it can spell them. If that takes 30 s, it gets 503 and isn't saved.
- At most 64 submissions with a document are worked on at once, and an edit waits for those.

### Examples and exceptions
- An example's or an exception's spelling has to be Cyrillic, with any spaces or hyphens inside it.
- A proposal isn't edited. To correct one, propose another.
- An example needn't pass to be approved. It passes if its spelling is first, with nothing uncovered.
- To approve another exception for a word, with whichever separators, withdraw those that it has.
- Old data may have several approved exceptions for words that differ only in their separators, such
  as `sin-e` and `sin⟨180E⟩e`. All are in force, ahead of the general rules, until a scholar withdraws
  them. One that was typed with `-` comes first, and then the oldest proposal.

### Edits
- A rulebook has at most 1,000 rules, 1,000 suffixes, 32 harmony rules and 200 classes, and a rule
  has at most 7 alternatives, each costing 0 to 1,000 (1 if it isn't given). At most 10,000 examples
  are approved at a time.
- An edit makes a revision even if it breaks an approved example, or changes nothing, as when it
  withdraws an exception that was only proposed.
- An edit gets 409 if another edit lands while it's under way, or a change to the approved examples
  does once its replay has begun. If the code is `overtaken`, it can be sent again as it is.
- An edit that takes over ten minutes saves nothing. Withdrawing examples needs no replay.
- An edit gets 413 and saves nothing if its report needs over 64 MiB in the store. That takes about
  10,000 changed examples whose spellings have some 200 letters or more.

### The search
- A search's words are put in lower case and NFC before they're divided. They may be of any length
  within its 500 characters.
- A sought number is looked for in each word as it was typed between gaps, even if an exception joins
  that word to others.
- A page of documents goes on from the last one's place in the order. If an edit or a submission
  moves a document past that place between pages, it's missed or shown again.

### Refusals
- A request with both `text` and `title`, or neither, gets the field `text` in its 400. A search with
  both `spelling` and `words`, or neither, gets `spelling`.
- If a write has parameters that it doesn't take, its 400 names the first, whatever else is wrong with
  its input. Where `{}` may stand for no body, it may have white space, and any `content-type`.
- If old data has several admins in charge, and a start that names one can't save that, as on a full
  disk, the server exits.
