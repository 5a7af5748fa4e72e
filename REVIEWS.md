# Reviews

## 2027-01-08, at 46cb603

I found two bugs. Everything below was seen on the built site, in Chromium.

### What I tried

- 400 generated households, with lists, every kind of reply and ages at each limit, against a model of
  my own. The record, the totals, the counts, "How many languages" and the numbers of open questions
  all agreed. So did the figures of the ticket's first case.
- About 85 odd answers (scripts, apostrophes, brackets, lists), and the 8,341 names of ISO 639-3's
  living languages. Formulas, quotes and markup in the downloads.
- Double clicks on follow-ups, queries and removals. Two tabs on one household, and removing it in one.
  Full storage, a damaged classification, and renaming, removing, restoring and adding entries again.
- 500 and 2,800 households, a household of 60, a list of 1,000 names, an answer of 100,000 letters,
  and a phone's width.

### Bugs

**1. If a language is removed and added again, someone who chose it is recorded as having turned it down.**

- Input: Ana, 9, gives "Portugese" as first learned and "English" at home, and chooses Portuguese in the
  follow-up. In Classification, remove Portuguese, and then add "Portuguese" to Romance languages.
- Right answer: she's coded as Portuguese again, or else she's asked again. README.md says that a choice
  stands while its language is listed, and she never pressed "None of these". Adding a language again is
  the only way to undo a removal without losing every other edit.
- What happened: her line has no code, the status `rejected` and the remark "not what we suggested". She's
  under "Not coded" and "Not known", while the final check says "There's nothing left to answer" and Trial
  shows no open questions. Filing "Portugese" under Portuguese, from "Written in, but not coded", saves the
  name, but her line stays as it was. "Change reply", on her own step, brings the follow-up back.
- The same happens after "Restore standard": add Wakhi, write "Wakhy" and choose Wakhi, restore, and add
  Wakhi again. "Chinese", with Mandarin removed and added again, is asked again.

**2. An edit to the classification that couldn't be saved is lost, even after room has been made.**

- Input: with three households, a saved classification and full storage, add the language Wakhi. The page
  says that it couldn't save. Remove two households to make room, add a resident to the other, and reload.
- Right answer: Wakhi is still listed. README.md says that the page "tries again with each later change".
- What happened: the resident was saved, but Wakhi was gone. The notice did stay up until the reload, but
  the browser didn't ask before leaving, as it does for an unsaved household. Another edit to the
  classification does save the earlier one.

### For the owner to decide

These follow from limits that README.md names, or could be meant, but each could hurt a user.

1. **Some lists count a language that wasn't meant, with no follow-up or mark.** "Sign language (British,
   Irish)" counts spoken Irish. "Gaelic (Irish/Scots)" and "Scots and Irish Gaelic" count Scots, a Germanic
   language, and not Scottish Gaelic. "Creole, French" counts French.
2. **Two names together are counted without a question.** "Taiwanese Chinese" is identified as Min Nan,
   though it may well mean Mandarin. It's marked, and can be turned down, but isn't in the final check.
3. **Ambiguous names that have the same meanings are one language.** "Kreyòl, Crioulo" is under "One" with
   both follow-ups open, though the table's note puts names that "may or may not be the same language"
   under "Not known". "Chinese" in two questions is "One" too, which is README.md's open question.
4. **Another tab's save drops unsaved answers, and the warning goes with them.** With storage full, I added
   three answers in one tab, and removed an older one in another. The three vanished, and so did the alert.
5. **Renaming a language drops its old name.** With Dari renamed "Dari Persian", "Dari" has no code.
6. **A household with nobody left in it is still counted:** "1 household is counted, and 0 have open
   questions."
7. **Classification is slow near the storage limit.** With 2,800 households of four and 5,487 uncoded
   names, it took 17 s to open, and Trial took 4 s. With 500 households, each took under a second.
