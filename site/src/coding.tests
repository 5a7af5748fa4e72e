import ./codebook { standard }

// Gives the outcome and the code of a name that's listed for the entries with these ids.
fn coded(ids: [Text], reply: Reply? = none, known: Classification = standard) -> Text {
  coding = code_name(known, ids.filter_map(id => known.find(id)), reply)
  "{coding.outcome.name} {coding.code.map(code => codes.text(code)) else "-"}"
}

const chose_urdu = Reply.means("Urdu", ["Hindi", "Urdu"])

expect coded(["Welsh"]) == "identified 1.3.2"
expect coded([]) == "unlisted -"

test "an ambiguous name is coded to the smallest group that has all its meanings" {
  expect coded(["Chinese languages"]) == "asking 2.1"
  expect coded(["Hindi", "Urdu"]) == "asking 1.5"
  expect coded(["Scots", "Scottish Gaelic"]) == "asking 1"
  expect coded(["Tongan", "Tonga of Zambia"]) == "asking 0"
}

test "a reply closes the follow-up" {
  expect coded(["Hindi", "Urdu"], reply: chose_urdu) == "clarified 1.5.2"
  expect coded(["Hindi", "Urdu"], reply: :unsure) == "broad 1.5"
  expect coded(["Hindi", "Urdu"], reply: :none_of(["Hindi", "Urdu"])) == "rejected -"
}

test "a meaning that wasn't on offer opens the follow-up again" {
  expect coded(["Hindi", "Urdu", "Nepali"], reply: :none_of(["Hindi", "Urdu"])) == "asking 1.5"
}

test "when the chosen language is removed, the name doesn't fall to another" {
  var known = standard
  known.remove("Urdu")
  expect coded(["Hindi"], reply: chose_urdu, known: known) == "rejected -"
  expect coded(["Hindi", "Nepali"], reply: chose_urdu, known: known) == "asking 1.5"
}

test "when the chosen language is removed, a meaning that wasn't on offer isn't turned down" {
  var known = standard
  known.remove("Urdu")
  expect coded(["Nepali"], reply: chose_urdu, known: known) == "identified 1.5.8"
  known.add("empty", "Dardic languages", [1], is_group: true)
  expect coded(["empty"], reply: chose_urdu, known: known) == "broad 1.11"
}

test "a group with one language or none has no follow-up, and keeps the group's code" {
  var known = standard
  known.remove("Sorani")
  expect coded(["Kurdish languages"], known: known) == "broad 1.6.2"
  known.remove("Kurmanji")
  expect coded(["Kurdish languages"], known: known) == "broad 1.6.2"
}
