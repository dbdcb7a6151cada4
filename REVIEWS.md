# Reviews

## 2027-01-07, of f213546
Two bugs, of which neither loses data or gives a wrong spelling. ⟨202F⟩ stands for U+202F, and so on.

### Bugs
1. **An admin whom `ADMIN_NAME` once named keeps that power for good, and can't be replaced.**
   - Input: start with `ADMIN_NAME=root`. Let `bat` join, and make her an admin. Restart with
     `ADMIN_NAME=root2` and a new password, as an operator would if root left or its password leaked.
     Send `PUT /members/root/role` with `{"role":"visitor"}` as root2. Then log in as root, and send
     the same to `/members/bat/role`.
   - Right: 204, and then 403. README.md says that only the admin named by `ADMIN_NAME` can demote
     another admin, and that's now root2.
   - Got: 403 `outranked` for root2, though it's a new name, which is README.md's cure for that error.
     Root got 204 and demoted bat, and then emptied the rulebook. No route changes a password or
     removes a member, so nothing shuts root out.
2. **When an edit cuts a word's list short, its report can blame a rule that wasn't edited.**
   - Input: save this as revision 1, and approve the example `qalalalalala` = халалалалала.

         {"rules":[{"name":"q","from":"q","to":"х","alternatives":[{"to":"к","cost":9}]},
                   {"name":"a","from":"a","to":"а"}, {"name":"l","from":"l","to":"л"}]}

     Then send `PUT /rulebook/rules/a?base=1` with
     `{"name":"a","from":"a","to":"а","alternatives":[{"to":""}]}`.
   - Right: the derivations part at the rule `a`, in the form `хalalalalala`. It's the only rule that
     changed, and `q` gives the same two steps before and after. SPEC.md and rule 6 promise where they
     parted, and README.md says that it's at the rule that was edited.
   - Got: `parted` has `shared_steps` 0 and the form `qalalalalala`, with q → к before and q → х after.
     So it reads as a change to `q`, and never names `a`. The verdict, `respelled`, is right.

### For the owner to decide
Each of these was seen. The documents allow them or are silent, but they could hurt a user.
1. **Should a preview that's asked for wrongly be refused?** `POST /exceptions/:id/withdraw` with
   `?Preview=true`, or with the body `{"preview":true}`, withdraws the exception, and that's final.
   `?preveiw=true` saves a rulebook. An unknown field in a rulebook does get 400.
2. **Should scholars be told what the separators' upgrade broke?** On the release before it, put the
   rule `⟨180E⟩i` → ь first in the sample rulebook, approve the example `mor⟨180E⟩i` = морь, and submit
   that word with a document. After the upgrade it's `мор[-][i]`, and `?spelling=морь` finds nothing.
   No report lists the example. The only sign is a lower `passing` in the next edit's tally.
3. **Should `?words=1911-1921` find the title `1911-1921 on`?** It finds nothing, though `1911 1921`
   does. Nor does `1921` find `1911–1921` with an en dash, or `[1921]`, and ном doesn't find `“nom”`.
4. **Should U+202F beside punctuation be a hyphen?** Word processors put it inside French quotes, and
   `«⟨202F⟩nom⟨202F⟩»` gives `«[-][n][o][m][-]»`, which ном doesn't find. The ticket asks for that.
5. **Should a retry of a large submission say what was saved?** If the first response was over 1 MiB,
   as a long title's can be with `?limit=64`, a retry under its `idempotency-key` gets 409
   `already_done`, without the id. Nothing is saved twice.
6. **Which of several old exceptions for one word should stay?** This is the open question in NOTES.md.
   With `sin⟨180E⟩e` = шинэ and `sin-e` = шине both approved before the upgrade, `sin⟨180E⟩e` now begins
   with шине.

### What was tried, and held
All of it was on the built server.
- Random rulebooks, exceptions, titles, edits, unlinkings and kills, against a new model in Python:
  24,000 words' spellings, costs and order, titles' parts, 2,500 paged searches by words, and 685
  reported changes.
- The separators at a word's ends and doubled, other spaces and dashes, control characters, letters
  that grow under NFC, odd rule names, malformed bodies and cursors, and eleven forms of `?preview=`.
- Data that the release before the separators saved, with kept answers and clashing exceptions.
- A visitor, admins demoting each other, repeated keys, and 14 callers importing, editing and approving
  at once through two kills. Every one of 26,604 acknowledged titles was found, once each.
- Writes that the disk refuses (507, and the search stays right), and a data file cut short or a second
  server on the same data (neither starts).
- A title over the memory limit (413, nothing saved, and the next edit isn't held up).
- 120,000 titles with 10,000 examples: an edit or a start took 6 s, and a search that matched every
  title 0.1 s. With 100,000 words of 64 readings, an edit took 22 s.
