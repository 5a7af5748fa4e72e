// Compares the record and the queries with model.tests. The proofs are about the source, and Stet
// 56's JavaScript has been seen to compare values in a different way. So the page is held to the
// same model as the native build.
import json
import test_tabs { BrowserTab, css, wait }
import ./checks
import ./fixtures { standard_lexicon }
import ./mentions
import ./model { Family, Member, Said, Sample }
import ./page_steps { key_of, open_step, start_with }
import ./record { Record }

fn expect_record(made: Record, family: Family) {
  lines = made.lines
    .filter(it => it.words != "")
    .map(it => "{it.resident} {it.question.name} {it.words} {it.code} {it.status} {it.is_repeat}")
  expect lines == family.lines()
  expect made.totals.map(it => (it.languages, it.unidentified_names))
    == Member.all.map(who => family.total(who))
}

test "any household is coded, counted and queried as the model says" (family: Family) {
  home = family.household()
  all = mentions.in_household(home, standard_lexicon)
  expect_record(Record(home, all), family)
  for who in Member.all {
    queried = checks.for_resident(home.residents[Int(who)], home, all).filter_map(check => {
      if check is :unshared(mention) { some(mention.reading.name) } else { none }
    })

    expect queried == family.queries(who)
  }
}

fn tally(languages: Int, others: Int) -> Text {
  (counted, apart) = (
    languages.with_noun("language", "languages"),
    "{others.with_noun("name", "names")} not identified",
  )
  match (languages, others) {
    (0, 0) => "No answers"
    (_, 0) => counted
    (0, _) => apart
    else => "{counted}, {apart}"
  }
}

fn expect_page(tab: BrowserTab, family: Family) {
  tab.store(:local, key_of(tab, 1), json.encode(family.household()))
  tab.click("Questionnaire")
  open_step(tab, "Final check")
  expect tab.texts(css(".follow-up .asked bdi"))
    == Member.all.flat_map(who => family.follow_ups(who))
  expect tab.texts(css(".unshared bdi, .unshared button:first-child"))
    == Member.all.flat_map(who => family.queries(who)
      .flat_map(name => [name, "Yes, only {who.title}"]))

  tab.click("Coded record")
  (languages, others) = family.total(:ana)
  expect tab.texts(css(".people small"))[0] == tally(languages.size, others)
  wait(1s)  // A browser only starts about ten downloads a second.
  tab.click("JSON")
  file = tab.downloads().last() else panic("nothing was downloaded")
  expect_record(json.decode<Record>(file.text()), family)
}

test "the page counts and shares every pair of samples as the model says" with test_tabs {
  set_time_limit(120s)

  one = Sample.all[each(0..Sample.all.size)]
  tab = start_with([("Ana", 40)])
  for other in Sample.all {
    said = [one, other].map(sample => Said { who: :ana, question: :first, sample })
    expect_page(tab, Family { bo: :child, cy: :infant, said, at_home: [(:ana, one), (:bo, other)] })
    expect tab.count(css(".languages li")) == if one.thing == other.thing { 1 } else { 2 }
  }
}

test "the page treats any household as the model says" (family: Family) with test_tabs {
  set_time_limit(120s)

  expect_page(start_with([("Ana", 40)]), family)
}
