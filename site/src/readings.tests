import ./codebook { standard }
import ./fixtures { standard_lexicon }
import ./lexicon { Lexicon }

test "a near spelling with no language to offer is just uncoded" {
  var known = standard
  known.add("sami", "Sámi languages", [], is_group: true)
  reading = read_name(Lexicon(known), "Saami")
  expect reading.is_near_spelling() and reading.coding.outcome == :unlisted
  expect reading.coding.code is none
}

test "a near spelling offers each language that it's near, or that's in a group it's near" {
  (name, offered) = each(("Romania", "Romanian, Romani"), ("Kurdsh", "Kurmanji, Sorani"))
  coded = read_name(standard_lexicon, name).coding
  expect coded.outcome == :asking and coded.code is none
  expect coded.meanings.map(entry => entry.label).join(", ") == offered
}
