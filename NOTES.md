# Notes

## Open questions
- SPEC.md names no romanization and gives no rules. The service starts with an empty rulebook, and
  scholars supply everything.
- SPEC.md doesn't say how spellings are ranked. Scholars give each alternative a cost, and the
  cheapest reading comes first, after any that rest on an exception.
- SPEC.md doesn't say whether an edit that breaks an approved example is refused. It's saved, and
  the report says what broke. A scholar can preview an edit first.

## What must always hold
1. The text that I submitted is kept exactly as I sent it.
2. A letter that no rule covers is marked. It's never dropped or passed off as a Cyrillic spelling.
3. An approved exception comes before anything that the general rules give.
4. I'm shown every reading that the rules allow, or I'm told that the list was cut short.
5. The steps that I'm shown really lead from my word to the spelling.
6. No edit takes effect without a report of which approved examples it changed, and where their
   derivations parted.
7. Only a scholar changes the rules, or approves an example or an exception.
