# Household Language Questionnaire

A trial census form that accepts language names as people write them. It's a web page with no
server, and what you enter stays in your browser. It's written in Stet, whose pages are experimental.

    stet run --watch    # serves it at http://127.0.0.1:8080
    stet test           # some of the page tests need Chromium
    stet prove
    stet release        # writes the site to site/dist

## Using it

Press **Try an example household** for a quick look, or fill in your own.

- **Questionnaire.** List who lives here, and write in the languages that each first learned, speaks
  at home and uses at work. "Castellano", "廣東話", "Flemish", "Portugese" and "Urdu and English" are all
  understood. "Chinese" or "Gaelic" gets a follow-up. A final check gathers whatever is still open.
- **Coded record.** See who speaks what, with each code beside the original words, and download it
  as JSON or CSV.
- **Classification.** Add, rename or remove languages and groups, move a language, and edit their
  names. Answers are recoded at once. The 137 languages that it starts with are an illustration, and
  not an official standard.

## The rules, and how they're checked

**The respondent's wording is kept letter for letter.**
It's proved that a household stores the words that it's given, that no later change alters or drops
them unless it removes that answer, its resident or the whole household, and that coding passes on
every answer to a question that's asked. The way from the field to the household, and on to storage,
the screen and the downloads, is only tested. The JSON file is exact. The CSV file puts a `'` before a
cell that a spreadsheet would run or convert, such as `=1+1` or the code 1.10.

**An ambiguous name is coded no more narrowly than the group that contains all its meanings, until
it's clarified.**
It's proved, for any classification, that until there's a reply such a name has a follow-up and the
code of the smallest group that holds the entries it's listed for. It never gets a language's code
unless the respondent chose a language, their choice stands while that language is listed, and no
other name gets a follow-up. Finding which entries a written name is listed for, and pairing it with
its reply, is only tested.

**Two names for the same language count once for a person.**
It's proved that the list of languages that's counted has each identified language exactly once.
Picking out one person's answers, and marking repeats in the record, is only tested.

**Infants are skipped.**
It's proved that nobody under 2 has an open question or a coded answer. That the page leaves out
their step is only tested.

**A home language that nobody else shares is queried.**
It's proved that a language isn't found to be unshared while another resident's home language has
been identified as the same one. That the query does appear otherwise is only tested.

The proofs are about the source code. What the page draws and does in a browser is only tested.

## What the brief left open

- An infant is under 2. Work is asked about from 15, and "hasn't worked" is an answer. If a corrected
  age skips a question, its answers are kept but left out of the record.
- Case, accents, punctuation and word order don't matter. Two one-word names together, such as
  "Afghan Farsi", mean what they have in common. A list is split into its names.
- A name of five letters or more may have one slip, though not in its first letter. That can be a
  wrong guess at an unlisted language, so it's marked in the record, and can be turned down beside
  the answer or in the final check.
- A name whose meanings share no group, such as "Tonga", has the code 0, for all languages.
- A follow-up is about one answer, since "Chinese" at home and at work may differ. "I'm not sure"
  keeps the group's code, and "None of these" leaves the name uncoded.
- A name that's ambiguous or unlisted is counted apart, as "not identified", since it may be another
  name for a language that's already counted.
- The query on a home language waits until everyone has answered, and isn't raised while someone
  else's ambiguous name could be the same language. Someone who lives alone, or only with infants,
  isn't queried.
- Editing the classification can change codes, so download the codebook along with a record.

## The code

The rules are in site/src/, in files that have no vars or views. In reading order, they are `codes`,
`spelling`, `classification`, `lexicon`, `coding`, `household`, `mentions`, `checks` and `record`.
The state is in `saved` and `navigation`, the screens are in views/, and the starting classification
is standard.csv.

The page uses Stet's look, tabs, dialogs, combobox, MultiSelect, data table, tree view, avatars and
icons. It leaves these:

- Combobox and MultiSelect, for the respondent's answers. Suggestions would steer people to the
  classification's wording, and MultiSelect cuts what's typed at commas.
- The tree's dragging. An entry's place is its code, so a drop between two rows would renumber others.
- Toasts and tooltips. Each change shows where it's made, and a follow-up has to stay until it's
  answered.
