import ./classification { NameKind }
import ./codebook { standard }
import ./fixtures { standard_lexicon }

fn found(name: Str) -> Text {
  hit = standard_lexicon.look_up(name) else return "nothing"
  "{hit.basis.name}: {hit.entries.map(entry => entry.label).join(", ")}"
}

test "spellings, local names and dialects are recognized" {
  expect found(" spanish ") == "standard: Spanish"
  expect found("Panjabi") == "other: Punjabi"
  expect found("tieng viet") == "local: Vietnamese"
  expect found("廣東話") == "local: Cantonese"
  expect found("Flemish") == "dialect: Dutch"
  expect found("sign language") == "standard: Sign languages"
}

test "a name finds every entry that has it, once" {
  expect found("Ladino") == "other: Judeo-Spanish, Ladin"
  expect found("Pinjabi") == "near: Punjabi"  // It is near Panjabi too.
}

test "a slip finds all that it's near, unless it's a name itself" {
  expect found("Portugese") == "near: Portuguese"
  expect found("Romania") == "near: Romanian, Romani"
  expect found("Tongan") == "standard: Tongan"
}

test "two names together mean what they have in common" {
  expect found("Chinese (Hokkien)") == "combined: Min Nan"
  expect found(each("Chinese(Hokkien)", "Chinese - Hokkien", "Chinese (Hokkien dialect)"))
    == "combined: Min Nan"
  expect found(each("Min Nan Chinese", "Chinese (Min-Nan)", "中文閩南語")) == "combined: Min Nan"
  expect found("Afghan Farsi") == "combined: Dari"
  expect found("Castilian Spanish") == "combined: Spanish"
}

test "a language isn't taken for another that's part of its name" {
  expect found(each("Spanish Sign Language", "Old English", "Spanish Creole", "?")) == "nothing"
  expect found(each("Chinese Sign Language", "Hindi-Urdu")) == "nothing"
}

test "every standard name finds its own entry" {
  set_time_limit(2m)

  for entry in standard.entries {
    for name in NameKind.all.flat_map(kind => entry.names(kind)) + [entry.label] {
      expect standard_lexicon.look_up(name) is some(hit)
        and hit.entries.has(entry)
        and hit.basis != :near
    }
  }
}

test "a list is split, unless it's one name, or has no comma and nothing that's known" {
  expect standard_lexicon.names_in("Urdu, Burushaski and English")
    == ["Urdu", "Burushaski", "English"]
  expect standard_lexicon.names_in("Turks and Caicos Creole") == ["Turks and Caicos Creole"]

  var edited = standard
  edited.add("mix", "Hindi/Urdu", [1, 5])
  expect standard_lexicon.names_in("hindi / urdu") == ["hindi", "urdu"]
  expect Lexicon(edited).names_in("hindi / urdu") == ["hindi / urdu"]
}

const joined_names: List<Text> = [
  "Bosnian/Croatian/Serbian",
  "Turks and Caicos Creole",
  "Karen, Sgaw",
]

fn with_joined_names() -> Lexicon {
  var edited = standard
  edited.set_names("Languages of other families", :other, joined_names)
  Lexicon(edited)
}

const with_joined = with_joined_names()

test "a list gives back the names that it was made of" (picks: List<u8>) {
  pool = joined_names + ["Bosnian", "Croatian", "Serbian", "Englsh", "Wakhi", "Burushaski"]
  given = picks.map(pick => pool[Int(pick) % pool.size])
  if not given.is_empty() { expect with_joined.names_in(given.join(", ")) == given }
}

test "a listed name stays whole, whatever it's joined to" {
  pair = [each(joined_names), each(joined_names + ["Welsh", "Wakhi"])]
  given = each(pair.list(), pair.reversed())
  expect with_joined.names_in(given.join(each(", ", " and ", "/"))) == given
}
