import ./codebook { standard }
import ./fixtures { Person, household_of, list_samples, standard_lexicon }
import ./readings
import ./spelling { Spelling }
import ./tally

test "an infant's answers are left out, and come back if the age is corrected" {
  var home = household_of([Person { first: ["Dutch"] }])
  home.apply(:correct_resident(1, "Ana", 1))
  expect in_household(home, standard_lexicon).is_empty()
  home.apply(:correct_resident(1, "Ana", 41))
  all = in_household(home, standard_lexicon)
  expect (tally.languages(all).size, tally.count_unidentified(all)) == (1, 0)
}

// Gives the labels of an answer's codes, where "Hindi/Urdu" could mean either language.
fn labels_with_hindi_urdu(words: Text) -> List<Text> {
  var known = standard
  for id in ["Hindi", "Urdu"] { known.set_names(id, :other, ["Hindi/Urdu"]) }

  in_household(household_of([Person { first: [words] }]), Lexicon(known))
    .map(mention => mention.reading.label)
}

test "an ambiguous name that looks like a list is still ambiguous inside one" {
  expect labels_with_hindi_urdu("Hindi/Urdu, English") == ["Indo-Aryan languages", "English"]
}

test "a list of two languages isn't taken for a name that's joined in another way" {
  expect labels_with_hindi_urdu(each("Hindi, Urdu", "Urdu and Hindi")).sorted() == ["Hindi", "Urdu"]
}

fn meanings_alone(name: Str) -> List<Text> {
  readings.read_name(standard_lexicon, name).coding.meanings.map(entry => entry.label)
}

// The rule on lists, the slow way: every label is tried with all the last words of every item.
fn labels_spelled_with(name: Str, later: [Text]) -> List<Text> {
  var labels = List<Text>()
  if readings.read_name(standard_lexicon, name).basis is none | some(:near | :combined) {
    return labels
  }

  for item in later {
    (words, own) = (item.words().list(), readings.read_name(standard_lexicon, item))
    for from in 0..words.size {
      together = Spelling("{name} {words[from..].join(" ")}")
      for (label, spelled) in language_labels {
        is_items_own = own.coding.outcome == :identified and own.label == label
        if together.matches(spelled) and not is_items_own { labels.push(label) }
      }
    }
  }

  labels
}

const language_labels = standard.entries
  .filter(entry => not entry.is_group)
  .map(entry => (entry.label, Spelling(entry.label)))

fn expect_read_as_list(items: [Text]) {
  all = in_household(household_of([Person { first: [items.join(", ")] }]), standard_lexicon)
  expect all.map(mention => mention.reading.name) == items
  for mention in all {
    (name, coded) = (mention.reading.name, mention.reading.coding)
    first = items.find(name) else panic("each name is an item")
    alone = meanings_alone(name)
    gained = labels_spelled_with(name, items[first + 1..]).filter(label => not alone.has(label))
    if gained.is_empty() {
      expect coded == readings.read_name(standard_lexicon, name).coding
    } else {
      expect coded.outcome == :asking
      expect coded.meanings.map(entry => entry.label).sorted()
        == Set.of(alone + gained).keys().sorted()
    }
  }
}

test "in any list, a name is asked about just if a later item gives it a meaning" (
  picks: List<u8>,
) {
  items = picks.first_items(6).map(pick => list_samples[Int(pick) % list_samples.size])
  if not items.is_empty() { expect_read_as_list(items) }
}

test "that holds for every pair of items" {
  expect_read_as_list([each(list_samples), each(list_samples)])
}

fn brief(mention: Mention) -> Text {
  coded = mention.reading.coding
  offered = coded.meanings.map(entry => entry.label).join(" or ")
  code = if coded.code is none { "uncoded" } else { mention.reading.code_text() }
  if coded.outcome == :asking { "{code} ({offered})" } else { code }
}

fn coded_list(words: Text, lexicon: Lexicon = standard_lexicon) -> Text {
  in_household(household_of([Person { first: [words] }]), lexicon)
    .map(mention => brief(mention))
    .join(", ")
}

const irish: Text = "0 (Irish or Irish Sign Language)"

test "a name that spells a label with a later item is ambiguous in that answer" {
  expect coded_list("Irish and British Sign Language") == "{irish}, 10.2"
  expect coded_list("Irish, English and British Sign Language") == "{irish}, 1.1.1, 10.2"
  expect coded_list("German, Pennsylvania") == "1.1 (German or Pennsylvania German), uncoded"
  expect coded_list("irish/(British-Sign-Language)") == "{irish}, 10.2"
  expect coded_list("Irish, British Sign Language, Irish") == "{irish}, 10.2, {irish}"
}

test "other lists are read as they're written" {
  expect coded_list("English and British Sign Language") == "1.1.1, 10.2"
  expect coded_list("French and Haitian Creole") == "1.2.2, 9.1"
  expect coded_list("Irish and Irish Sign Language") == "1.3.1.1, 10.3"
  expect coded_list("British Sign Language and Irish") == "10.2, 1.3.1.1"
  expect coded_list("Irish and BSL") == "1.3.1.1, 10.2"
}

test "a list never narrows a group's name to one language" {
  var known = standard
  known.remove("Sorani")
  known.rename("Kurmanji", "Northern Kurdish")
  expect coded_list("Kurdish, Northern", lexicon: Lexicon(known)) == "1.6.2, uncoded"
  known.move("Kurmanji", [1])
  expect coded_list("Kurdish, Northern", lexicon: Lexicon(known)) == "1 (Northern Kurdish), uncoded"
}
