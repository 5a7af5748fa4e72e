import ./fixtures { Person, household_of }

fn stored(place: Str, name: Str) -> Stored {
  Stored { key: key_prefix + place, text: json.encode(household_of([Person { name }])) }
}

fn loaded(all: [Stored]) -> Trial {
  var trial = Trial()
  trial.catch_up(all)
  trial
}

fn brief(trial: Trial) -> List<Text> {
  trial.folders.map(folder => match folder.contents {
    :kept(home) => "{folder.number} {home.residents[0].name}"
    :damaged(_) => "{folder.number} damaged"
    :removed => "{folder.number} removed"
  })
}

fn unsaved(trial: Trial) -> List<Stored> { trial.folders.filter_map(folder => folder.unsaved()) }

test "households are in the order of their numbers, and a removed one's isn't used again" {
  var trial = loaded([stored("10/a", "Cy"), stored("1/c", "Ana"), stored("2/b", "Bo")])
  trial.put("a", :removed)
  trial = loaded([stored("1/c", "Ana")] + unsaved(trial))
  trial.add("d", :kept(household_of([Person { name: "Di" }])))
  expect brief(trial) == ["1 Ana", "10 removed", "11 Di"]
  expect unsaved(trial) == [stored("11/d", "Di")]
}

test "a damaged household keeps its number, and is never saved over" {
  sound = stored("2/b", "Bo")
  text = each("", "\{", "\{}", "null", "[]", sound.text.replace("answers", "answerz"))
  var trial = loaded([stored("1/a", "Ana"), Stored { ..sound, text }])
  trial.add("c", :kept(household_of([Person { name: "Cy" }])))
  expect brief(trial) == ["1 Ana", "2 damaged", "3 Cy"] and unsaved(trial) == [stored("3/c", "Cy")]
}

test "households that were started in the same instant are both kept, with different numbers" {
  var trial = loaded([stored("1/b", "Bo"), stored("1/a", "Ana")])
  trial.put("b", :kept(household_of([Person { name: "Bob" }])))
  trial.add("c", :kept(household_of([Person { name: "Cy" }])))
  expect brief(trial) == ["1 Ana", "2 Bob", "3 Cy"]
  expect unsaved(trial) == [stored("1/b", "Bob"), stored("3/c", "Cy")]
}

test "an unsaved change is kept, unless another tab has saved that household since" {
  var trial = loaded([stored("1/a", "Ana"), stored("2/b", "Bo")])
  trial.put("a", :kept(household_of([Person { name: "Anna" }])))
  trial.put("b", :kept(household_of([Person { name: "Bob" }])))
  trial.catch_up([stored("1/a", "Ana"), stored("2/b", "Beau")])
  expect brief(trial) == ["1 Anna", "2 Beau"] and unsaved(trial) == [stored("1/a", "Anna")]
}

test "a household that was never saved gives way to one that another tab has saved" {
  var trial = Trial()
  trial.add("a", :kept(household_of([Person {}])))
  trial.catch_up([stored("1/b", "Bo")])
  expect brief(trial) == ["1 Bo", "2 Ana"] and unsaved(trial) == [stored("2/a", "Ana")]
}

test "any wording comes back from storage" (words: Text) {
  var home = household_of([Person {}])
  home.apply(:write(1, :first, words))
  var trial = Trial()
  trial.add("a", :kept(home))
  expect loaded(unsaved(trial)).find("a")?.home() == home
}

type Tab = left | middle | right

// A tab that `is_late` hasn't yet heard what the others have saved.
data Turn { tab: Tab, starts_another: Bool, is_late: Bool, is_full: Bool }

fn contents_of(browser: Map<Text, Text>) -> List<Stored> {
  browser.map((key, text) => Stored { key, text })
}

fn save_in(edit browser: Map<Text, Text>, edit trial: Trial) {
  for folder in copy trial.folders {
    next = folder.unsaved() else continue
    browser[next.key] = next.text
    trial.mark_saved(folder.id, next)
  }
}

test "however tabs overlap, each household ends up with just its own answers" (turns: List<Turn>) {
  var browser = Map<Text, Text>(), written = Map<Text, Household>()
  var seen = List.filled(3, Trial()), open = List<Text>.filled(3, "")
  for count, turn in turns {
    at = Int(turn.tab)
    edit trial = seen[at]
    if not turn.is_late { trial.catch_up(contents_of(browser)) }
    if turn.starts_another or open[at] == "" {
      open[at] = "{count}"
      written[open[at]] = household_of([Person {}])
      trial.add(open[at], :kept(household_of([Person {}])))
    }

    var home = trial.find(open[at])?.home() else panic("a tab's own household is never lost")
    home.apply(:write(1, :first, "{count}"))
    written[open[at]].apply(:write(1, :first, "{count}"))
    trial.put(open[at], :kept(home))
    if not turn.is_full { save_in(edit browser, edit trial) }
  }

  for edit trial in seen {
    trial.catch_up(contents_of(browser))
    save_in(edit browser, edit trial)
  }

  last = loaded(contents_of(browser))
  expect last.folders.map(folder => folder.number) == List.filled_by(written.size, at => at + 1)
  expect written.all((id, home) => last.find(id)?.home() == home)
}
