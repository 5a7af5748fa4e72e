# Household Language Questionnaire

A trial census form that accepts language names as people write them. It's a web page with no
server, and what you enter stays in your browser. It's written in Stet, whose pages are experimental.

    stet run --watch    # serves it at http://127.0.0.1:8080
    stet test           # some of the page tests need Chromium
    stet test --scripts # also tries the built site, with node and Chromium
    stet prove
    stet release        # writes the site to site/dist

## Using it

Press **Try an example household** for a quick look, or fill in your own.

- **Questionnaire.** List who lives here, and write in the languages that each first learned, speaks
  at home and uses at work. "Castellano", "廣東話", "Flemish" and "Urdu and English" are all
  understood. "Chinese", "Gaelic" or "Portugese" gets a follow-up. A final check gathers whatever is
  still open.
- **Coded record.** See who speaks what, with each code beside the original words, and download it
  as JSON or CSV.
- **Trial.** "Start a new household" keeps the one that's open, and this section lists them all. Open
  one, remove it, or leave it out of the counts. See how many people and households have each
  language, and how many people have one language, two or more. Download either table, or one record
  of every household that's counted.
- **Classification.** Add, rename or remove languages and groups, move a language, and edit their
  names. Every household is recoded at once. The 137 languages that it starts with are an
  illustration, and not an official standard.

## The rules, and how they're checked

The proofs hold for any household and any classification. They're about the rules' source code, and
say nothing about a call that panics or runs out of memory. Four things that many rules rest on are
only tested:

- **The page:** what it draws, that a field or a button changes the right answer in the right household,
  and the text of the downloads.
- **Storage:** saving, trying again, reloading, and that tabs don't overwrite each other's work.
- **Reading what's written:** where a list is split into names, which spellings match, and what counts
  as one slip. Where a rule speaks of a name, it means a name as it's been read.
- **Telling whether two names are the same, when neither is identified as one language.** It's proved
  only that two with no code are the same if their spellings match, and not that different ones are
  kept apart.

**The respondent's wording is kept letter for letter.**
It's proved that a household stores the words that it's given, and that no later change alters or
drops them unless it removes that answer or its resident. The JSON files are exact. A CSV file puts a
`'` before a cell that a spreadsheet would run or convert, such as `=1+1` or the code 1.10, and before
such a sign straight after a comma or a semicolon, as in `Hindi,'-Urdu`.

**A name finds every entry that lists it.**
It's proved that a name finds just the entries that have it as a label, another name, a local name or
a dialect. If none has it, anything that it finds is marked as a guess. There are two kinds of guess:

- A near spelling, such as "Portugese", is proved to find all the entries that are one slip away.
- Two names together, such as "Afghan Farsi", find what they have in common. If that's one language,
  **it's counted with no follow-up**, and isn't in the final check, though the respondent can turn it
  down. So "Taiwanese Chinese" is Min Nan, even if Mandarin was meant.

A name with no letters or digits, apart from words such as "the" and "language", matches nothing. It's
proved that editing an entry's names refuses such a name, and no other. A saved classification that
already has one still opens.

**A language's name that has just one meaning is identified, and counted.**
It's proved that such a name gets that language's code with no follow-up, and is in the person's
total, unless they've replied about it or its list gives it another meaning. Written alone, it never
gets a follow-up, even if an old reply is saved for it, unless a reply about a part of it keeps it a list.

**An ambiguous name is coded no more narrowly than the group that contains all its meanings, until
it's clarified.**
It's proved that until there's a reply, such a name has a follow-up that offers all its meanings, and
the code of the smallest group that holds every entry that lists it. It gets a language's code only if
the respondent chooses a language, and has no code if they turn down all its meanings. No other listed
name gets a follow-up.

**A name that has a reply stays a name of its answer, until that reply is taken back.**
No edit to the classification splits it or joins it to another, though it's coded by today's
classification. The rest of its list is read as usual. It's proved that replying saves the name's place,
that the name is then in its answer under every classification, and that an answer with no reply is read
as a new one is. That the name stands at each place where it stood, and that each item of the list is in
just one name, is only tested.

**A language that's chosen in a follow-up is counted for as long as it's listed.**
It's proved that the name gets that language's code, and that it's in the person's total, whatever else
is edited. For an older reply, which was saved with no place, finding its name is only tested.

**Nobody is recorded as turning down a language that they chose, or that wasn't offered for that name.**
A choice is saved with the languages that were on offer. While the chosen one is gone, the name is "not
what we suggested" if it has one meaning left, and that was among them. Otherwise it's coded as if there
were no reply, though it stays a name of its answer. This is proved of any choice that has its offer.
That the page saves the offer that it showed is only tested, and older choices have limits, given below.
A language that's added again is a new one, but "Restore standard" brings back the standard ones, and
any choice of them.

**Nobody is counted on the strength of a near spelling.**
"Sorbian" is one slip from Serbian, but it's a language that we don't list. So a near spelling gets
a follow-up, "Did you mean…?". That offers each language that it's near, and those of any group that
it's near. With none to offer, it's just uncoded. It's proved that it has that follow-up until there's a
reply, and no code, not even a group's, until a language is chosen.

**A name is also ambiguous if a later item in its list could complete it.**
In "Irish and British Sign Language", "Irish" could be Irish Sign Language. In "German, Pennsylvania",
"German" could be Pennsylvania German. The rule is that a listed name could also mean any language whose
label it spells, with no slip, together with a later item or that item's last words. It doesn't apply
if the later item is, by itself, a name for just that language. Such a name is ambiguous wherever it's
written in that answer, and in any copy that the page makes of it.

It's proved that such a name's follow-up offers its old meanings and its new ones, that its code
contains them all, and that only the respondent's choice makes it a language. It's also proved that any
other name is read as if it stood alone, and that a copy of a listed name keeps its reply and its later
items. Finding the new meanings is only tested.

The rule has limits, so a list can still count a language that wasn't meant:

- It looks only at later items, so "Sign language (British, Irish)" counts spoken Irish.
- It looks only at their last words, spelled with no slip, so "Irish and British Sign Language (BSL)"
  and "Irish and British Sign Langauge" count spoken Irish too.
- It looks only at labels, so "Scots and Irish Gaelic" and "Gaelic (Irish/Scots)" count Scots, and
  "Creole, French" counts French. "English and British Sign Language" and "French and Haitian Creole"
  are taken as written, and so is "Spanish and British Sign Language" until Spanish Sign Language is added.
- A copy that was saved before there was this rule reads as a name written alone.

**A reply reaches only the name and the answer that it was given for.**
It's proved that saving a reply changes no other, and that each name is coded with its own reply.

**Two names for the same language count once for a person.**
It's proved that a person's total has each language that's identified in their answers exactly once,
and nothing from anyone else's. The total also gives the number of their names that aren't identified.
That's proved to come from their answers alone, and to be 0 just when there are none. Its exact value
is only tested. So are the record's marks on repeats, and that no two codes are written alike.

**The record has every answer, under the right person, beside its own code.**
It's proved that each name has a line, with its person, the whole answer's words and that name's code,
unless its question is skipped. A question with no names has one blank line, and no line has any other
words or code. That no name has a second line is only tested. So are the order of the lines, their
remarks and the reason on a blank line.

The trial's record is proved to have each line of each counted household, under its number, and no
other line. That it has each just once, and its totals, are only tested.

**Each count is the number of different people, or households, whose own record puts them there.**
It's proved that every figure in "Which languages" is that number, over the households that aren't left
out. Two people with the same name count as two. No row is empty, none that has anybody is omitted, and
none has more people than the trial. The numbers of households counted, and of people who were asked,
haven't answered or haven't worked, are proved too.

The proof takes a code to be in a group if it starts with the group's code and a dot. That this agrees
with the classification is only tested. So are the rows' order and labels, that no row comes twice, the
numbers of open questions, and the number of households that have any.

**In "How many languages", each person who belongs in a column is in exactly one of its rows.**
It's proved that the four rows are always there, that a person's row comes from their own answers, and
that each column adds up to the people who belong in it. Nobody with an unanswered question or an
uncoded name there is under "One" or "Two". Nobody whose names are all identified as the same language
is under "Two" or "Three or more".

The rest of choosing a row takes two steps, and just the second is proved in full:

1. List the person's different names, and what each could mean. It's proved that the list has each of
   their identified languages. That it's otherwise right is only tested. Ambiguous names with the same
   meanings are listed once, so "Kreyòl, Crioulo" is "One" until it's clarified.
2. Count that list. It's proved that they're under "Three or more" just when no two languages could
   account for it, and under "One" or "Two" only if that's right whichever languages are meant. With
   nothing unanswered or uncoded, one name is "One", and two with no meaning in common are "Two". That
   nobody else is "Not known" without need is only tested, against trying every meaning.

**Nothing in one household changes another.**
It's proved that changing or removing one leaves every other as it was, and that each readable household
is coded once, from its own answers and the classification alone. It's also proved that no two have the
same number, counting those that were removed. That a household keeps its number when the trial is read
from storage is only tested.

**Every name with no code is in "Written in, but not coded".**
It's proved that each such name, in any readable household, has a line, which it may share with names
that are taken to be the same. No line is for a coded name, and the lines are in order of their numbers
of people. Those numbers, the order of ties, and that matching spellings share a line in their first
wording, are only tested.

**Infants are skipped.**
It's proved that nobody under 2 has an open question or a coded answer.

**A home language that nobody else shares is queried.**
It's proved that the query is among a person's open questions just when all of these hold:

- They live with someone aged 2 or more, and all such people have answered.
- None of those people's home languages is, or could be, the same. An ambiguous name or a near spelling
  could be any language that its follow-up offers, until one is chosen or they're turned down.
- The name has no open follow-up, isn't confirmed and isn't a repeat.

**Editing an entry leaves the others as they were.**
It's proved that adding, renaming or moving an entry, or editing its names, changes just that, and
that a refused edit changes nothing. A removal takes the entry, and what's in it if it's a group, and
nothing else. A renaming is refused only if the label is blank or taken. That a valid addition or move
is accepted is only tested.

**What's saved is checked each time that it's loaded.**
No two people, answers or entries share an id, each entry has a code of its own that isn't empty,
each answer has its resident, and nothing is filed under a language. It's proved that the page's own
changes keep this true. A household that breaks it is reported and isn't counted. A classification
that breaks it is reported and starts afresh. The rest is kept.

Other damage by hand isn't caught. An entry whose group is missing still codes answers, but isn't in the
editor's tree. A household whose key is deleted is just gone, so its number can come again if it was the
last.

**The browser gives the same answers.**
This is only tested, and it can't be taken for granted: in Stet 56's JavaScript, `reply ==
some(:unsure)` is true of every reply, so write `is` there. model.tests is a plain model of counting,
sharing and a trial's tables. promises.tests compares the native build with it on generated
households, and the page's JavaScript on those and on every pair of 18 kinds of answer. counts.tests,
how_many.tests and count_table.tests do the same on generated trials. replies.tests mixes replies with
edits to the classification, on the native build. On the built site, in Chromium, test/built_page.mjs
fills in one household, and test/large_trial.mjs counts and times 500.

## The trial's rules

- A household gets the next number with its first resident, and keeps it even if they're all removed.
  No number is used twice. A household that was saved before there were trials becomes number 1.
- Each tab has its own open household. A new tab starts on the one that was last opened in any.
- Saving a dialog changes only the fields that were changed in it. If two tabs changed the same field,
  the later save stands.
- On leaving a household, a typed answer is added to it, and a resident who's left in the form is
  dropped, after asking. The example starts left out of the counts.
- The counts cover each household that isn't left out or damaged, finished or not, even if nobody is
  left in it. A person counts once in a cell, however many of their names belong there, and so does a
  household. Answers that the record leaves out aren't counted.
- A language counts the names that are identified or clarified as it. A group counts its own code and
  any inside it, "not further specified" just its own code, and "Not coded" the names that have none.
  The group is named in that row, on the screen and in the file: "Chinese languages, not further
  specified".
- All households share the classification. "Written in, but not coded" covers those that are left out
  too, with the most people first, and then in the order that the names were written, by household.
- A damaged household is reported, keeps its number, and stays in storage until it's removed.
- If the browser can't save, the page says so, keeps the changes in that tab, and tries again with each
  later change. Those for a household are dropped if another tab saves that household first, and
  the notice goes with them.
- An unsaved edit to the classification is tried again in the same way, and the browser asks before
  leaving until all is saved. Trying again never overwrites a classification that another tab has saved
  since. This tab then keeps its edits and the notice, and can't save them or any more. A reload drops
  them and takes the other tab's, and "Restore standard" replaces both.
- A number can move up in two cases, so that no two households share it: when two tabs start households
  within a few milliseconds, and when a later household is saved before this one ever could be.
- The counts' file has the table's rows, and then the other figures, in rows whose `kind` is `figure`.
  In the trial's record, lines and people are numbered within their household.
- With 500 households of four, an answer takes about 20 ms, and the counts about a second, which
  is spent again at each change while they're shown. The browser's storage holds about 3,000 of those.
  Near that limit, with thousands of uncoded names, Trial takes about 4 s to open, and Classification 17 s.

## Replies in older trials

Trials that were saved earlier still open, but their replies say less, so mending them has limits.

- An older reply doesn't say where its name stood. If the answer isn't split into that name today, it's
  kept whole wherever its exact words stand. So a reply that an edit had hidden counts again.
- Two older replies can be about the same words, such as "Farsi" and "Farsi/Dari", and only one can
  stand. That's the one whose name is read today, or else the one that starts first, or else the one
  whose first reply came later. The other comes back if that one is taken back.
- An older choice doesn't say what else was on offer. While its language is gone, the name's one
  remaining meaning is taken to have been passed over if the standard classification lists the name for
  that language, or for a group that holds it. So "Hindustani" doesn't fall to Hindi when Urdu is removed.
  That's wrong if Hindi lacked the name when the choice was made. Otherwise the name is coded as if there
  were no reply, so a meaning that was added by hand can be counted though it was passed
  over. A choice that's taken back and made again, before its language goes, has neither limit.

## How many languages

- The table is of the households that are counted. A person is in one row of each column that they're
  asked, and of "Any question" unless they're an infant. Someone who hasn't worked is in no row for
  work, but has answered it.
- A name that isn't narrowed down is one language, which could be any that its follow-up offers. A
  person is under "One", "Two" or "Three or more" if that's true whichever their names mean. So
  "English, Chinese" and "Hindi, Urdu, Hindustani" are two, but "Chinese, Cantonese" is "Not known",
  since it may be two names for one language.
- Someone is also "Not known" if they've left a question of that column unanswered, or have a name there
  with no code, such as a near spelling, unless the rest are certain to be three or more.
- Names that the record counts once are one language here too, as "Chinese" and "中文" are until either
  is clarified. That holds across questions, so an unclarified "Chinese" at home and at work is "One",
  as it's one name in the person's total, though their replies may yet make it two.
- A group with fewer than two languages has no follow-up, and its name could mean one that isn't listed.
  So with Sorani removed, "Kurdish, Kurmanji" is "Not known". An empty group's language could also be
  meant by any name whose code contains that group.

## Other rules and limits

- With no comma and nothing that's recognized, "Wakhi and Burushaski" is one name, for the sake of
  names such as "Turks and Caicos Creole". So a housemate's "Wakhi" is queried.
- A name that's listed only for a group keeps the group's code, even if it has one language. With
  Sorani removed, "Kurdish" isn't taken for Kurmanji. A name that the language has too, as "Basque"
  does in "Basque languages", is identified.
- Someone who lives alone, or only with infants, isn't queried.
- The trial is kept in the browser's ordinary storage. A browser that's killed can lose its last minute
  of saves, and of two tabs that save the same household in the same instant, one can lose its change.
- An infant is under 2. Work is asked about from 15, and "hasn't worked" is an answer. If a corrected
  age skips a question, its answers are kept but left out of the record.
- Case, accents, punctuation and word order don't matter in a name that's listed. Two names together,
  such as "Afghan Farsi", mean what they have in common. That's marked in the record, and can be turned
  down beside the answer.
- A list is split into its names. If the classification has a name such as "Hindi/Urdu", that stays
  whole inside a list, while "Hindi, Urdu" is still two names.
- Moving on adds an answer that has been typed. A resident who's left in the form is an open question.
  The browser asks before a reload loses either, though a phone's may not.
- A name of five letters or more may have one slip, though not in its first letter. After "I'm not
  sure", such a name has the status `unsure` in the downloads. A slip is only found with the words in
  their listed order, so "Mandrin Chinese" gets a follow-up, but "Chinese (Mandrin)" gets none.
- A name whose meanings share no group, such as "Tonga", has the code 0, for all languages.
- A follow-up is about one answer, since "Chinese" at home and at work may differ, and "Chinese and
  Chinese" has one reply. "I'm not sure" keeps an ambiguous name's group code. "None of these" leaves
  the name uncoded, until it has a meaning that wasn't on offer. Any reply can be taken back.
- "Named already" copies a name with its reply, and each button shows the reply that the copy will be
  recorded with: "Chinese (Wu)", "Chinese (none of these)" or "Chinese (not sure)". A query shows the
  reply that "… does too" copies. Both are only tested.
- A name that's ambiguous, unlisted or a near spelling is counted apart, as "not identified", since it
  may be another name for a language that's already counted.
- The query on a home language waits until everyone has answered, and isn't raised while someone
  else's ambiguous name or near spelling could be the same language.
- Editing the classification can change codes, so download the codebook along with a record.
- Renaming a language drops its old name. With Dari renamed "Dari Persian", "Dari" has no code.
- Removing a language can settle someone's doubt. "Tonga", with "I'm not sure", is identified as Tongan
  once Tonga of Zambia is removed, with no mark that they weren't sure.
- If one name in a list that's pasted into an entry is refused, none is added, and the field is emptied.

## The code

The rules are in site/src/, in files that have no vars or views. In reading order, they are `codes`,
`spelling`, `classification`, `lexicon`, `coding`, `household`, `splits`, `mentions`, `checks` and
`record`. `promises` joins their claims into claims on the whole record. A trial's rules are in `trial`,
`counts`, `how_many`, `reports` and `backlog`. The state is in `shelf`, `saved` and `navigation`, the
screens are in views/, and the starting classification is standard.csv.

The page uses Stet's look, tabs, dialogs, combobox, MultiSelect, data table, tree view, avatars and
icons. It leaves these:

- Combobox and MultiSelect, for the respondent's answers. Suggestions would steer people to the
  classification's wording, and MultiSelect cuts what's typed at commas.
- The tree's dragging. An entry's place is its code, so a drop between two rows would renumber others.
- Autosave's drafts. They belong to a form that edits a draft, and here moving on adds what's typed.
- `storage.records`, for the households. It reads and saves a moment later, and a new household's
  number has to come from what's stored right now.
- The data table's groups, for the counts. They have one level and add up their rows, and these don't.
- Toasts and tooltips. Each change shows where it's made, and a follow-up has to stay until it's
  answered.
