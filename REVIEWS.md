# Reviews

## 2027-01-08, at 46cb603

I found two bugs. Everything below was seen on the built site, in Chromium.

### What I tried

- 400 generated households, with lists, every kind of reply and ages at each limit, against a model of
  my own. The record, the totals, the counts, "How many languages" and the numbers of open questions
  all agreed. So did the figures of the ticket's first case.
- About 85 odd answers (scripts, apostrophes, brackets, lists), and the 8,341 names of ISO 639-3's
  living languages. Formulas, quotes and markup in the downloads.
- Double clicks on follow-ups, queries and removals. Two tabs on one household, and removing it in one.
  Full storage, a damaged classification, and renaming, removing, restoring and adding entries again.
- 500 and 2,800 households, a household of 60, a list of 1,000 names, an answer of 100,000 letters,
  and a phone's width.

### Bugs

**1. If a language is removed and added again, someone who chose it is recorded as having turned it down.**

- Input: Ana, 9, gives "Portugese" as first learned and "English" at home, and chooses Portuguese in the
  follow-up. In Classification, remove Portuguese, and then add "Portuguese" to Romance languages.
- Right answer: she's coded as Portuguese again, or else she's asked again. README.md says that a choice
  stands while its language is listed, and she never pressed "None of these". Adding a language again is
  the only way to undo a removal without losing every other edit.
- What happened: her line has no code, the status `rejected` and the remark "not what we suggested". She's
  under "Not coded" and "Not known", while the final check says "There's nothing left to answer" and Trial
  shows no open questions. Filing "Portugese" under Portuguese, from "Written in, but not coded", saves the
  name, but her line stays as it was. "Change reply", on her own step, brings the follow-up back.
- The same happens after "Restore standard": add Wakhi, write "Wakhy" and choose Wakhi, restore, and add
  Wakhi again. "Chinese", with Mandarin removed and added again, is asked again.

**2. An edit to the classification that couldn't be saved is lost, even after room has been made.**

- Input: with three households, a saved classification and full storage, add the language Wakhi. The page
  says that it couldn't save. Remove two households to make room, add a resident to the other, and reload.
- Right answer: Wakhi is still listed. README.md says that the page "tries again with each later change".
- What happened: the resident was saved, but Wakhi was gone. The notice did stay up until the reload, but
  the browser didn't ask before leaving, as it does for an unsaved household. Another edit to the
  classification does save the earlier one.

### For the owner to decide

These follow from limits that README.md names, or could be meant, but each could hurt a user.

1. **Some lists count a language that wasn't meant, with no follow-up or mark.** "Sign language (British,
   Irish)" counts spoken Irish. "Gaelic (Irish/Scots)" and "Scots and Irish Gaelic" count Scots, a Germanic
   language, and not Scottish Gaelic. "Creole, French" counts French.
2. **Two names together are counted without a question.** "Taiwanese Chinese" is identified as Min Nan,
   though it may well mean Mandarin. It's marked, and can be turned down, but isn't in the final check.
3. **Ambiguous names that have the same meanings are one language.** "Kreyòl, Crioulo" is under "One" with
   both follow-ups open, though the table's note puts names that "may or may not be the same language"
   under "Not known". "Chinese" in two questions is "One" too, which is README.md's open question.
4. **Another tab's save drops unsaved answers, and the warning goes with them.** With storage full, I added
   three answers in one tab, and removed an older one in another. The three vanished, and so did the alert.
5. **Renaming a language drops its old name.** With Dari renamed "Dari Persian", "Dari" has no code.
6. **A household with nobody left in it is still counted:** "1 household is counted, and 0 have open
   questions."
7. **Classification is slow near the storage limit.** With 2,800 households of four and 5,487 uncoded
   names, it took 17 s to open, and Trial took 4 s. With 500 households, each took under a second.

## 2027-01-08, second review, at 9f599f0

I found two more bugs. The code hasn't changed since the review above, so its findings still stand.
Everything below was seen on the built site, in Chromium.

### What I tried

- Editing the classification after people have replied, so that their answers are read differently.
- The editor's fields: pasting, correcting a name, and leaving with one half typed. Two tabs on the
  classification, two tabs with a dialog open, and coming back to the page by Back.
- Storage turned off, and a household from before there were trials, both whole and damaged.
- About 150 more answers (capitals and vowel marks in other scripts, emoji, lists with brackets),
  control characters, and typing through an input method. "Named already" after each kind of reply.
- Paging, sorting and searching the record and the households, and a phone 320 wide.
- 8,000 random presses and entries, in 20 runs across all four sections. Nothing panicked or damaged
  what's saved, and each run's totals and counts were the same after a reload.

### Bugs

**1. A chosen language stops being counted when an edit changes where its answer is split into names.**

- Input: Mei, 9, gives "Chinese and Zhuang" as first learned, and chooses Cantonese. Bo, 9, gives
  "Chinese, Zhuang", and chooses Cantonese too. Both speak "English" at home. In Classification, rename
  the group "Chinese languages" to "Sinitic languages".
- Right answer: both still have Cantonese. README.md says that a chosen language is in the person's
  total "until the language is removed", and calls that proved. Cantonese wasn't touched.
- What happened: Bo kept it, and Mei lost it. She has one line, "Chinese and Zhuang", which is `unlisted`,
  and Trial's Cantonese fell from 2 to 1. Her step shows no sign of her reply, and the final check says
  "There's nothing left to answer". Giving the group the name "Chinese" brings her choice back.
- An added name can do it too, and then nothing is left uncoded to show it. Ana gives "Farsi/Dari", and
  chooses Iranian Persian for "Farsi". Give Dari the other name "Farsi/Dari". Her Iranian Persian is gone,
  and for first learned she moves from "Two" to "One".
- It can also count a language that was passed over. Give both Hindi and Urdu the other name
  "Hindi/Urdu". Ana writes that, and chooses Urdu. After "Restore standard" she has both Hindi and Urdu,
  as `identified`, and moves from "One" to "Two" with no open question.

**2. Smaller: a near spelling gets its follow-up in only one order of its words.**

- Input: "Chinese (Mandrin)" or "Chinese (Cantonse)", in "Try a language".
- Right answer: "did you mean Mandarin?" or "did you mean Cantonese?", as "Mandrin Chinese" and "Cantonse
  Chinese" get. README.md says that punctuation and word order don't matter, and that a name may have
  one slip.
- What happened: "It isn't on our list", with no follow-up and no code.

### For the owner to decide

1. **An open dialog undoes another tab's correction.** Anna is 14. Open "Edit Anna" in one tab. In another,
   correct her age to 41 and give her a language at work. Back in the first, change just her name and
   save. She's 14 again, with no warning, so her work answer leaves the record. "Rename or move" undoes
   a move in the same way, and gave Dari a third code, 1.6.1.4. The dialogs do show the old values.
2. **Removing a language settles other people's doubts.** Ana gives "Tonga", with "I'm not sure". Remove
   Tonga of Zambia, and she's `identified` as Tongan, with no mark that she wasn't sure.
3. **"Named already" copies a reply that it doesn't show.** Ana gives "Chinese" with "None of these", and
   again with "I'm not sure". Bo is offered two buttons that both say just "Chinese". The first records
   him as "not what we suggested", with no code and no follow-up of his own.
4. **"Irish and British Sign Language (BSL)" counts spoken Irish, with no follow-up.** So does a slip in
   the last word, as in "Langauge". This follows from the rule on lists, but isn't among its named limits.
5. **One refused name drops a whole pasted list.** Paste "Herati, Badakhshi, Sistani, ..." into a
   language's dialects, or a column that's headed "Dialect". None is added, the field is emptied, and
   the message is "A name needs at least one letter".
