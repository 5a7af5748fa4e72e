# Household Language Questionnaire

This is a trial census form that does justice to multilingual homes. For each resident, the
respondent writes in the languages first learned, spoken at home and used at work, in any spelling or
script. The page keeps those words, gives each name a code from a classification, and asks a follow-up
only where the meaning is in doubt. A statistician can gather many households into a trial, count
their languages, and download the results.

It's a web page with no server, so what you enter stays in your browser. It's written in Stet, whose
pages are experimental. The 137 languages that it starts with are an illustration, and not an official
standard.

## Running it

You need Stet 56, and node 22.15 or later. Run this in the project's folder, and open
http://127.0.0.1:8080.

    stet run --watch

The page has four sections.

- **Questionnaire** asks who lives here and what each speaks, and ends with a final check of whatever is
  still open. For a quick look, press "Try an example household".
- **Coded record** shows each code beside the original words, and downloads them as CSV or JSON.
- **Trial** lists the households, since "Start a new household" keeps the last one. You can open one,
  remove it or leave it out of the counts. It shows who has each language and how many languages people
  have, and downloads either table, or one record of all the households that are counted.
- **Classification** is where you add, rename or remove languages and groups, move a language, and edit
  their names.

## A first household

This starts from an empty questionnaire and the standard classification.

1. Under "Who lives here?", type the name `Ana` and the age `40`, and press "Add person". Add `Bo`, who
   is `9`, and press "That's everyone".
2. For the language that Ana first learned, type `Chinese` and press "Add". That could be several
   languages, so the page codes it as the group 2.1 and asks which it is. Choose "Cantonese".
3. Add `Toisan and English` for Ana at home, and `English` at work. Press "Next: Bo".
4. Add `English` as Bo's first language, and `inglés` at home. Bo is too young to be asked about work.
   Press "Next: Final check".
5. The page points out that nobody else speaks "Toisan" at home. Press "Yes, only Ana", and then "See
   the coded record".
6. Ana has 2 languages, since Toisan is a dialect of Cantonese, and Bo has 1. Press "CSV" to download
   record.csv, which has these lines.

```csv
number,person,resident,age,question,words,name,code,label,status,is_language,is_repeat,remarks
"1","1","Ana","40","first","Chinese","Chinese","'2.1.2","Cantonese","clarified","true","false","clarified"
"2","1","Ana","40","home","Toisan and English","Toisan","'2.1.2","Cantonese","identified","true","false","dialect · confirmed"
"3","1","Ana","40","home","Toisan and English","English","'1.1.1","English","identified","true","false",""
"4","1","Ana","40","work","English","English","'1.1.1","English","identified","true","false",""
"5","2","Bo","9","first","English","English","'1.1.1","English","identified","true","false",""
"6","2","Bo","9","home","inglés","inglés","'1.1.1","English","identified","true","false","other name"
7,2,Bo,9,work,,,,,skipped,false,false,not asked under 15
```

## What is proved, and what is only tested

The proofs cover the way from a name to a count: that words are kept, what code a name gets, when a
follow-up or a query is raised, what goes in the record, and how the figures add up. **Each proved rule
is in bold** under [The rules](#the-rules), and holds for any household and any classification. The
proofs are about the source code, and say nothing about a call that panics or runs out of memory.

Take the other rules as only tested. Five things that the proved rules rest on aren't proved either.

- The page is only tested: what it draws, that a field or a button changes the right answer in the right
  household, and the text of the downloads.
- Storage is only tested: saving, trying again, reloading, and that tabs don't overwrite each other.
- Reading what's written is only tested: where a list is split, which spellings match, and what counts
  as one slip. Where a rule speaks of a name, it means a name as it's been read.
- Telling two names apart is only tested, when neither is identified as one language.
- That a browser gives the same answers as the source code is only tested, against a plain model.

[Where the proofs stop](#where-the-proofs-stop) has the finer points.

## The rules

### Who is asked what

- **Anyone under 2 is an infant, and has no open question and no coded answer. Work is asked about from
  15, and "hasn't worked" answers it.** If a corrected age skips a question, its answers are kept but
  left out of the record.
- Moving on, or leaving the household, adds an answer that has been typed.
- A resident who's left in the form is an open question, and is dropped, after asking, on leaving the
  household.
- The browser asks before a reload loses a typed answer, such a resident, or anything that isn't saved.
- **A home language that nobody else shares is queried, just when all of these hold:**
  - **The speaker lives with someone who isn't an infant, and all such people have answered.**
  - **None of those people's home languages is, or could be, the same.** An ambiguous name or a near
    spelling could be any language that its follow-up offers, until one is chosen or they're turned down.
  - **The name has no open follow-up, isn't confirmed and isn't a repeat.**

### Names

- **A household stores the respondent's words letter for letter, and no later change alters or drops
  them, unless it removes that answer or its resident.**
- **A name finds just the entries that list it, as a label, another name, a local name or a dialect.**
  Case, accents, punctuation and word order don't matter. A name with no letters or digits, apart from
  words such as "the" and "language", matches nothing.
- **A language's name that has just one meaning gets that language's code, and is counted, unless it has
  a reply or its list gives it another meaning. Written alone it never gets a follow-up, even if an old
  reply is saved for it, unless a reply about a part of it keeps it a list.**
- **Until there's a reply, an ambiguous name has a follow-up that offers all its meanings, and the code
  of the smallest group that holds every entry that lists it. It gets a language's code only if the
  respondent chooses one. No other listed name gets a follow-up, unless its list makes it ambiguous.**
  If the meanings share no group, as with "Tonga", the code is 0, for all languages.
- A name that's listed only for a group keeps the group's code, even if that has one language. With
  Sorani removed, "Kurdish" isn't taken for Kurmanji. A name that the language has too, as "Basque" does
  in "Basque languages", is identified.
- **If no entry lists a name, anything that it finds is marked as a guess.** A guess is a near spelling,
  or else two names together.
- A near spelling has five letters or more, and one slip that isn't in its first letter. **It finds all
  the entries that are one slip away, and its follow-up offers those languages and the languages of
  those groups. It has that follow-up until there's a reply, and no code, not even a group's, until a
  language is chosen.** That's because "Sorbian" is one slip from Serbian, but is a language that we
  don't list. With no language to offer, it's just uncoded.
- Two names together, such as "Afghan Farsi", mean what they have in common. If that's one language,
  it's counted with no follow-up, and isn't in the final check. It's marked in the record, and can be
  turned down beside the answer.

### Lists

- A list is split into its names. If the classification has a name such as "Hindi/Urdu", that stays
  whole inside a list, while "Hindi, Urdu" is still two names.
- A listed name could also mean any language whose label it spells, with no slip, together with a later
  item or that item's last words. So "Irish" could be Irish Sign Language in "Irish and British Sign
  Language", and "German" could be Pennsylvania German in "German, Pennsylvania". That doesn't apply if
  the later item is, by itself, a name for just that language.
- Such a name is ambiguous wherever it's written in that answer. **Its follow-up offers its old meanings
  and its new ones, its code contains them all, and only the respondent's choice makes it a language.
  Any other name is read as if it stood alone.**

### Replies

- **A reply reaches only the name and the answer that it was given for.** So "Chinese" at home and at
  work may differ, while "Chinese and Chinese" has one reply. Any reply can be taken back.
- **"I'm not sure" keeps an ambiguous name's group code, and leaves a near spelling uncoded, with the
  status `unsure`. A name has no code if all its meanings are turned down.** "None of these" does that,
  until the name has a meaning that wasn't on offer.
- **A name that has a reply stays a name of its answer, whatever is edited, until that reply is taken
  back.** It's never split or joined to another, though it's coded by today's classification, and the
  rest of its list is read as usual. **An answer with no reply is read as a new one is.**
- **A chosen language is that name's code, and is counted, for as long as it's listed.**
- **Nobody is recorded as turning down a language that they chose, or that wasn't offered for that name.
  While a chosen language is gone, the name is "not what we suggested" if it has one meaning left, and
  that was on offer. Otherwise it's coded as if there were no reply.** This doesn't always hold of
  [replies in older trials](#replies-in-older-trials).
- A language that's added again is a new one, but "Restore standard" brings back the standard ones, and
  any choice of them.
- "Named already" and a query's "… does too" copy a name. **The copy has the same reply, and a listed
  name keeps the later items of its list, so it's just as ambiguous.** Both show the reply that the copy
  will be recorded with, as in "Chinese (Wu)", "Chinese (none of these)" or "Chinese (not sure)".

### The record

- **Each name has a line, with its person, the whole answer's words and that name's code, unless its
  question is skipped. A question with no names has one blank line, and no line has any other words or
  code.**
- **A person's total has each language that's identified in their answers exactly once, however many
  names they give it, and nothing from anyone else's.**
- A name that's ambiguous, unlisted or a near spelling is counted apart, as "not identified", since it
  may be another name for a language that's already counted. **Two names with no code are the same if
  their spellings match.**
- **The trial's record has each line of each counted household, under its number, and no other line.**
  Lines and people are numbered within their household.
- The JSON files are exact. A CSV file puts a `'` before a cell that a spreadsheet would run or convert,
  such as `=1+1` or the code 1.10, and before such a sign straight after a comma or a semicolon, as in
  `Hindi,'-Urdu`.

### Households

- A household gets the next number with its first resident, and keeps it even if they're all removed.
  **No two have the same number, counting those that were removed.** A household that was saved before
  there were trials becomes number 1.
- **Changing or removing one household leaves every other as it was. Each readable one is coded once,
  from its own answers and the classification alone.**
- Each tab has its own open household. A new tab starts on the one that was last opened in any.
- The counts cover each household that isn't left out or damaged, finished or not, even if nobody is
  left in it. They omit the answers that the record does. The example household starts left out.

### Which languages

- **Each figure is the number of different people, or households, whose own record puts them there.** So
  a person or a household counts once in a cell, and two people with the same name count as two.
- A language counts the names that are identified or clarified as it. A group counts its own code and
  any inside it, and "Not coded" the names that have none. A row such as "Chinese languages, not further
  specified" counts just the group's own code, and names the group on the screen and in the file.
- **No row is empty, none that has anybody is omitted, and none has more people than the trial. The
  numbers of households counted, and of people who were asked, haven't answered or haven't worked, are
  exact.**
- The counts' file has the table's rows, and then the other figures, in rows whose `kind` is `figure`.

### How many languages

- **The four rows are always there. A person is in exactly one row of each column that they're asked,
  and of "Any question" unless they're an infant, and their own answers decide which. Someone who hasn't
  worked is in no row for work.**
- A name that isn't narrowed down is one language, which could be any that its follow-up offers. A
  person is under "One", "Two" or "Three or more" if that's true whichever their names mean. So
  "English, Chinese" and "Hindi, Urdu, Hindustani" are two, but "Chinese, Cantonese" is "Not known".
- **Nobody with an unanswered question or an uncoded name in a column is under "One" or "Two" there.**
  They're "Not known", unless the rest are certain to be three or more.
- **Nobody whose names are all identified as the same language is under "Two" or "Three or more".**
- Ambiguous names with the same meanings are one language until either is clarified, here as in the
  person's total. So "Chinese, 中文" and "Kreyòl, Crioulo" are each "One", and so is an unclarified
  "Chinese" at home and at work, though replies may yet make it two.
- A group with fewer than two languages has no follow-up, and its name could mean one that isn't listed.
  So with Sorani removed, "Kurdish, Kurmanji" is "Not known". An empty group's language could also be
  meant by any name whose code contains that group.

### Editing the classification

- All households share the classification, and an edit recodes them at once. Codes can change, so
  download the codebook along with a record.
- **Adding, renaming or moving an entry, or editing its names, changes just that, and a refused edit
  changes nothing. A removal takes the entry, and what's in it if it's a group, and nothing else.**
- **A renaming is refused only if the label is blank or taken. Editing an entry's names refuses a new
  one that could match nothing, and no other.** A saved classification that has such a name still opens.
- **"Written in, but not coded" has a line for each name that has no code, in any readable household,
  even one that's left out. No line is for a coded name, and those with the most people come first.**
  Matching spellings share a line, in their first wording. Ties are in the order that the names were
  written, by household.

### Saving

- Saving a dialog changes only the fields that were changed in it. If two tabs changed the same field,
  the later save stands.
- If the browser can't save, the page says so, keeps the changes in that tab, and tries again with each
  later change. Those for a household are dropped if another tab saves that household first, and the
  notice goes with them.
- Trying again never overwrites a classification that another tab has saved since. This tab then keeps
  its edits and the notice, and can't save them or any more. A reload drops them and takes the other
  tab's, and "Restore standard" replaces both.
- **No two people, answers or entries share an id, each entry has a code of its own that isn't empty,
  each answer has its resident, and nothing is filed under a language. The page's own changes keep this
  true.** What's saved is checked for it each time that it's loaded.
- A household that fails the check is damaged. It's reported, keeps its number, and stays in storage
  until it's removed. A classification that fails is reported and starts afresh. The rest is kept.

## Limits

### Reading names

- Two names together can count a language that wasn't meant. "Taiwanese Chinese" is Min Nan, even if
  Mandarin was meant.
- A slip is only found with the words in their listed order, so "Mandrin Chinese" gets a follow-up, but
  "Chinese (Mandrin)" gets none.
- With no comma and nothing that's recognized, "Wakhi and Burushaski" is one name, for the sake of names
  such as "Turks and Caicos Creole". So a housemate's "Wakhi" is queried.
- A list can count a language that wasn't meant, since its rule has these limits.
  - It looks only at later items, so "Sign language (British, Irish)" counts spoken Irish.
  - It looks only at their last words, spelled with no slip, so "Irish and British Sign Language (BSL)"
    and "Irish and British Sign Langauge" count spoken Irish too.
  - It looks only at labels, so "Scots and Irish Gaelic" and "Gaelic (Irish/Scots)" count Scots, and
    "Creole, French" counts French. "English and British Sign Language" and "French and Haitian Creole"
    are taken as written, and so is "Spanish and British Sign Language" until Spanish Sign Language is
    added.
  - A copy that was saved before there was this rule reads as a name written alone.

### Edits

- Renaming a language drops its old name. With Dari renamed "Dari Persian", "Dari" has no code.
- Removing a language can settle someone's doubt. "Tonga", with "I'm not sure", is identified as Tongan
  once Tonga of Zambia is removed, with no mark that they weren't sure.
- If one name in a list that's pasted into an entry is refused, none is added, and the field is emptied.

### Replies in older trials

Trials that were saved earlier still open, but their replies say less, so mending them has limits.

- An older reply doesn't say where its name stood. If the answer isn't split into that name today, it's
  kept whole wherever its exact words stand. So a reply that an edit had hidden counts again.
- Two older replies can be about the same words, such as "Farsi" and "Farsi/Dari", and only one can
  stand. That's the one whose name is read today, or else the one that starts first, or else the one
  whose first reply came later. The other comes back if that one is taken back.
- An older choice doesn't say what else was on offer. While its language is gone, the name's one
  remaining meaning is taken to have been passed over if the standard classification lists the name for
  that language, or for a group that holds it. So "Hindustani" doesn't fall to Hindi when Urdu is removed.
  That's wrong if Hindi lacked the name when the choice was made. Otherwise the name is coded as if there
  were no reply, so a meaning that was added by hand can be counted though it was passed
  over. A choice that's taken back and made again, before its language goes, has neither limit.

### The browser

- The trial is kept in the browser's ordinary storage. A browser that's killed can lose its last minute
  of saves, and of two tabs that save the same household in the same instant, one can lose its change.
- A phone's browser may not ask before a reload.
- A household's number can move up in two cases, so that no two share it: when two tabs start households
  within a few milliseconds, and when a later household is saved before this one ever could be.
- The check on loading doesn't catch all damage by hand. An entry whose group is missing still codes
  answers, but isn't in the editor's tree. A household whose key is deleted is just gone, so its number
  can come again if it was the last.
- With 500 households of four, an answer takes about 20 ms, and the counts about a second, which is spent
  again at each change while they're shown. The browser's storage holds about 3,000 of those. Near that
  limit, with thousands of uncoded names, Trial takes about 4 s to open, and Classification 17 s.

## Notes for programmers

    stet test           # runs the tests, some of which need Chromium
    stet test --scripts # also tries the built site, with node and Chromium
    stet prove          # proves the claims
    stet release        # writes the site to site/dist

### The files

The code is in site/src/. The rules are in files that have no vars or views, which are listed here in
reading order.

| Job | Files |
|-|-|
| The classification | `codes`, `spelling`, `classification`, and `codebook`, which reads standard.csv |
| Coding one name | `lexicon` finds its entries, `coding` decides its code, and `readings` joins the two |
| A household | `household` and `notes` are what's saved, and `replies`, `copies` and `example` add to it |
| Its answers | `splits` cuts one into names, `mentions` reads them all, and `tally` counts them |
| What comes of them | `checks`, `remarks`, `record`, `spreadsheet` and `portrait` |
| The whole record | `promises` joins the claims of all those |
| A trial | `trial`, `counts`, `how_many`, `reports` and `backlog` |

The state is in four files. `shelf` has what's stored, `derived` has what's worked out from it, `edits`
has each change that a view can make to it, and `navigation` has the step and what's being typed. The
screens are in views/.

Two files make allowance for older saves, and can be skipped on a first reading. `older_replies` mends
their replies, and also serves the example household, whose choices have no offer. `older_household`
brings in the household from before trials.

In Stet 56's JavaScript, `reply == some(:unsure)` is true of every reply, so write `is` there.

### The tests

A file's tests are beside it. fixtures.tests has the data that they share, and page_steps.tests has their
steps on the page. Three behaviors cut across files, and have their own: retrying.tests is about full
storage, views/recoding.tests about replies after an edit, and views/dialogs.tests about dialogs in two
tabs. app.tests follows the example above, and replies.tests mixes replies with edits at random.

model.tests is a plain model of counting, sharing and a trial's tables, and must stay apart from the code
that it checks. model_agreement.tests compares it with the native build on generated households, and with
the page's JavaScript on those and on every pair of 18 kinds of answer. counts.tests, how_many.tests and
views/count_table.tests do the same on generated trials. On the built site, in Chromium,
test/built_page.mjs fills in one household, and test/large_trial.mjs counts and times 500.

### Where the proofs stop

- In a list, finding a name's new meanings is only tested.
- It's proved that replying saves the name's place. That the name then stands at each place where it
  stood, and that each item of the list is in just one name, is only tested. So is finding the name of an
  older reply, which has no place.
- The rule on turning down is proved of any choice that has its offer, and so not of an older one. That
  the page saves the offer that it showed is only tested.
- A total's number of names that aren't identified is proved to come from that person's answers alone,
  and to be 0 just when there are none. Its exact value is only tested.
- In a record, it's only tested that no name has a second line, and that no two codes are written alike.
  So are the lines' order, their remarks, the marks on repeats and the reason on a blank line. In the
  trial's record, so are the totals, and that each line comes just once.
- The proof of "Which languages" takes a code to be in a group if it starts with the group's code and a
  dot. That this agrees with the classification is only tested. So are the rows' order and labels, that
  no row comes twice, the numbers of open questions, and the number of households that have any.
- "How many languages" first lists a person's different names, and what each could mean. It's proved only
  that this list has each of their identified languages. It then counts the list. It's proved that
  they're under "Three or more" just when no two languages could account for it, and under "One" or "Two"
  only if that's right whichever are meant. With nothing unanswered or uncoded, one name is "One", and
  two with no meaning in common are "Two". That nobody else is "Not known" without need is only tested,
  against trying every meaning.
- It's only tested that a household keeps its number when the trial is read from storage, that a valid
  addition or move is accepted, and that the numbers of people in "Written in, but not coded" are right.

### Stet's parts

The page uses Stet's look, tabs, dialogs, combobox, MultiSelect, data table, tree view, avatars and
icons. It leaves these out.

- Combobox and MultiSelect aren't used for the respondent's answers. Suggestions would steer people to
  the classification's wording, and MultiSelect cuts what's typed at commas.
- The tree has no dragging. An entry's place is its code, so a drop between two rows would renumber others.
- Autosave's drafts belong to a form that edits a draft, and here moving on adds what's typed.
- `storage.records` reads and saves a moment later, and a new household's number has to come from what's
  stored right now.
- The data table's groups have one level and add up their rows, and the counts' groups don't.
- There are no toasts or tooltips. Each change shows where it's made, and a follow-up has to stay until
  it's answered.
