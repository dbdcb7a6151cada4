# Reviews
The bugs below are mended, except that `parted` is as it was where tied readings only change places.
README.md says so, and gives the memory that a real catalog needs. The owner has settled every
question: mistyped previews are refused, ordinary punctuation makes a gap, and the rest stay as they are.

## 2027-01-07, of f213546
Two bugs, of which neither loses data or gives a wrong spelling. ⟨202F⟩ stands for U+202F, and so on.

### Bugs
1. **An admin whom `ADMIN_NAME` once named keeps that power for good, and can't be replaced.**
   - Input: start with `ADMIN_NAME=root`. Let `bat` join, and make her an admin. Restart with
     `ADMIN_NAME=root2` and a new password, as an operator would if root left or its password leaked.
     Send `PUT /members/root/role` with `{"role":"visitor"}` as root2. Then log in as root, and send
     the same to `/members/bat/role`.
   - Right: 204, and then 403. README.md says that only the admin named by `ADMIN_NAME` can demote
     another admin, and that's now root2.
   - Got: 403 `outranked` for root2, though it's a new name, which is README.md's cure for that error.
     Root got 204 and demoted bat, and then emptied the rulebook. No route changes a password or
     removes a member, so nothing shuts root out.
2. **When an edit cuts a word's list short, its report can blame a rule that wasn't edited.**
   - Input: save this as revision 1, and approve the example `qalalalalala` = халалалалала.

         {"rules":[{"name":"q","from":"q","to":"х","alternatives":[{"to":"к","cost":9}]},
                   {"name":"a","from":"a","to":"а"}, {"name":"l","from":"l","to":"л"}]}

     Then send `PUT /rulebook/rules/a?base=1` with
     `{"name":"a","from":"a","to":"а","alternatives":[{"to":""}]}`.
   - Right: the derivations part at the rule `a`, in the form `хalalalalala`. It's the only rule that
     changed, and `q` gives the same two steps before and after. SPEC.md and rule 6 promise where they
     parted, and README.md says that it's at the rule that was edited.
   - Got: `parted` has `shared_steps` 0 and the form `qalalalalala`, with q → к before and q → х after.
     So it reads as a change to `q`, and never names `a`. The verdict, `respelled`, is right.

### For the owner to decide
Each of these was seen. The documents allow them or are silent, but they could hurt a user.
1. **Should a preview that's asked for wrongly be refused?** `POST /exceptions/:id/withdraw` with
   `?Preview=true`, or with the body `{"preview":true}`, withdraws the exception, and that's final.
   `?preveiw=true` saves a rulebook. An unknown field in a rulebook does get 400.
2. **Should scholars be told what the separators' upgrade broke?** On the release before it, put the
   rule `⟨180E⟩i` → ь first in the sample rulebook, approve the example `mor⟨180E⟩i` = морь, and submit
   that word with a document. After the upgrade it's `мор[-][i]`, and `?spelling=морь` finds nothing.
   No report lists the example. The only sign is a lower `passing` in the next edit's tally.
3. **Should `?words=1911-1921` find the title `1911-1921 on`?** It finds nothing, though `1911 1921`
   does. Nor does `1921` find `1911–1921` with an en dash, or `[1921]`, and ном doesn't find `“nom”`.
4. **Should U+202F beside punctuation be a hyphen?** Word processors put it inside French quotes, and
   `«⟨202F⟩nom⟨202F⟩»` gives `«[-][n][o][m][-]»`, which ном doesn't find. The ticket asks for that.
5. **Should a retry of a large submission say what was saved?** If the first response was over 1 MiB,
   as a long title's can be with `?limit=64`, a retry under its `idempotency-key` gets 409
   `already_done`, without the id. Nothing is saved twice.
6. **Which of several old exceptions for one word should stay?** This is the open question in NOTES.md.
   With `sin⟨180E⟩e` = шинэ and `sin-e` = шине both approved before the upgrade, `sin⟨180E⟩e` now begins
   with шине.

### What was tried, and held
All of it was on the built server.
- Random rulebooks, exceptions, titles, edits, unlinkings and kills, against a new model in Python:
  24,000 words' spellings, costs and order, titles' parts, 2,500 paged searches by words, and 685
  reported changes.
- The separators at a word's ends and doubled, other spaces and dashes, control characters, letters
  that grow under NFC, odd rule names, malformed bodies and cursors, and eleven forms of `?preview=`.
- Data that the release before the separators saved, with kept answers and clashing exceptions.
- A visitor, admins demoting each other, repeated keys, and 14 callers importing, editing and approving
  at once through two kills. Every one of 26,604 acknowledged titles was found, once each.
- Writes that the disk refuses (507, and the search stays right), and a data file cut short or a second
  server on the same data (neither starts).
- A title over the memory limit (413, nothing saved, and the next edit isn't held up).
- 120,000 titles with 10,000 examples: an edit or a start took 6 s, and a search that matched every
  title 0.1 s. With 100,000 words of 64 readings, an edit took 22 s.

## 2027-01-07, a second look, of 7fae6c1
Four more bugs, of which none loses data or gives a cataloger a wrong spelling. The code hasn't
changed, so the two above are still open.

### Bugs
1. **If an example's word has an exception, a report can say that the exception took over, and not
   name the edit.** No list is cut short here, and an exception's word is a likely example.
   - Input: save samples/rulebook.json, and approve both the exception and the example `kümün` = хүн.
     Then save the rulebook with `{"name":"final-ün","from":"ün","to":"","right":"#"}` as its first rule.
   - Right: `parted` has `hidden-n` before and `final-ün` after, as it does without the exception.
     SPEC.md and rule 6 promise where the derivations parted, and the exception's didn't change.
   - Got: `hidden-n` before, and after it the step `kümün` → хүн of the kind `exception`, at rank 1.
     That was first before the edit too, and `final-ün` isn't in the report. Just removing the
     alternative from `hidden-n` gives the same `parted`.
2. **A catalog needs ten times the memory that README.md gives.** The owner accepted README.md's
   limits, and would size a machine by them.
   - Input: the rulebook and the 20,000 titles of test/titles.py, in the order of real use: save the
     rules, submit the titles with no `?limit=`, and restart. The script submits them while the
     rulebook is empty, with `?limit=1`, and README.md doesn't say so.
   - Right: about 65 MB, or 256 MB if each word has 64 readings, as in README.md's table for titles.
   - Got: 630 MB and 3.0 GB, where the script's order gave 60 MB for the first. With
     `STET_MEMORY=256M`, submissions got 507 after 5,993 titles. After a restart, so did saving the
     rulebook, and no route removes a submission. The sample rulebook filled that limit at 11,200
     titles, even with `?limit=1`, and a search for a common word then got 503.
3. **A report shows an uncovered letter with no mark, so it passes for Cyrillic.**
   - Input: save samples/rulebook.json, and approve the example `nom` = ном. Save it again without the
     rule `o`.
   - Right: the report shows that the o is now uncovered, as `GET /spellings` does with `н[o]м`.
     SPEC.md and rule 2 say that such a letter is marked, and never passed off as a Cyrillic spelling.
   - Got: the verdict `broken`, with `best` going from `ном` to `нoм`, whose o is Latin. They look the
     same, and nothing in `after` or `parted` marks it. The steps in `parted` are those of `o` and `m`.
4. **When an edit only reorders tied readings, its report can blame a rule that wasn't edited.** This
   too has no list that's cut short, and it has no exception.
   - Input: save this as revision 1, and approve the example `to` = то.

         {"rules":[{"name":"t","from":"t","to":"т","alternatives":[{"to":"д","cost":0}]},
                   {"name":"o","from":"o","to":"ö","alternatives":[{"to":"о","cost":0},{"to":"у","cost":0}]}]}

     Then send `PUT /rulebook/rules/o?base=1` with
     `{"name":"o","from":"o","to":"о","alternatives":[{"to":"ö","cost":0},{"to":"у","cost":0}]}`.
   - Right: `parted` names `o`, the only rule that changed. README.md gives a list that's cut short as
     the one case in which it can name another.
   - Got: t → т before and t → д after, at the form `to`. The verdict, `respelled`, is right, since ту
     and до changed places.

### For the owner to decide
Each of these was seen. The documents allow them or are silent, but they could hurt a user.
1. **Should a scholar be able to approve many exceptions at once?** Each approval spells the whole
   catalog again. With 20,000 titles and the sample rulebook, 100 in a row took 219 s, and of eight
   sent together, seven got 409 `overtaken`. With 400,000 titles, one took 37 s.
2. **Should removing a document be final, and open to every cataloger?** One removed "MS 12" from
   another's submission, and replaced its kept answer by respelling it with `?limit=1`. The submission
   then shows neither the name nor who did it. The log has the caller's id, but not the name.
3. **Should an edit of one rule keep a whole rulebook in memory for good?** With 1,000 rules that each
   have a note of 200 characters, 1,000 such edits took the server from 20 MB to 660 MB, even after a
   restart.

### What was tried, and held
All of it was on the built server.
- Random edits of rules, suffixes and harmony rules among approved exceptions: replacing, adding,
  removing and moving one, and changing its alternatives. Each report listed just the examples whose
  answers changed. Of 76,000 changes, 63 didn't name the edit, as in bugs 1 and 4. That count leaves
  out moved rules and lists that were cut short.
- Data from the first release (b14f503): its submissions, entries, rulebooks, reports and idempotency
  keys came through unchanged, and both searches found its words.
- During an edit: demoting its scholar or logging her out (nothing saved), hanging up, SIGTERM, and
  four copies under one key (saved once). One key for a preview and then for the edit.
- A data folder reached through a link, and one replaced while in use (503, nothing saved, and the
  search stays right through the rollback).
- Empty, `null` and repeated-field rulebooks, odd members' names, a stranger who takes the next
  `ADMIN_NAME` (she stays a visitor), the longest cursor, and paging a report and 1,002 revisions.
- 400,000 titles: a start took 33 s, and a search at most 0.6 s. With 32 or 64 readers searching
  without a pause, one took up to 17 s and a few got 500 `over_cpu`, and an edit was still saved.
