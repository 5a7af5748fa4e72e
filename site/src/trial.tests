fn home_of(name: Str) -> Household {
  var home = Household()
  home.apply(:add_resident(name, 40))
  home
}

fn stored(place: Str, name: Str) -> Stored {
  Stored { key: key_prefix + place, text: json.encode(home_of(name)) }
}

fn loaded(all: [Stored]) -> Trial {
  var trial = Trial()
  trial.catch_up(all)
  trial
}

fn brief(trial: Trial) -> List<Text> {
  trial.folders.map(folder => match folder.contents {
    :kept(home) => "{folder.number} {home.residents[0].name}"
    :damaged(_) => "{folder.number} damaged"
    :removed => "{folder.number} removed"
  })
}

fn unsaved(trial: Trial) -> List<Stored> { trial.folders.filter_map(folder => folder.unsaved()) }

test "households are in the order of their numbers, and a removed one's isn't used again" {
  var trial = loaded([stored("10/a", "Cy"), stored("1/c", "Ana"), stored("2/b", "Bo")])
  trial.put("a", :removed)
  trial = loaded([stored("1/c", "Ana")] + unsaved(trial))
  trial.add("d", :kept(home_of("Di")))
  expect brief(trial) == ["1 Ana", "10 removed", "11 Di"]
  expect unsaved(trial) == [stored("11/d", "Di")]
}

test "a damaged household keeps its number, and is never saved over" {
  sound = stored("2/b", "Bo")
  text = each("", "\{", "\{}", "null", "[]", sound.text.replace("answers", "answerz"))
  var trial = loaded([stored("1/a", "Ana"), Stored { ..sound, text }])
  trial.add("c", :kept(home_of("Cy")))
  expect brief(trial) == ["1 Ana", "2 damaged", "3 Cy"] and unsaved(trial) == [stored("3/c", "Cy")]
}

test "households that were started in the same instant are both kept, with different numbers" {
  var trial = loaded([stored("1/b", "Bo"), stored("1/a", "Ana")])
  trial.put("b", :kept(home_of("Bob")))
  trial.add("c", :kept(home_of("Cy")))
  expect brief(trial) == ["1 Ana", "2 Bob", "3 Cy"]
  expect unsaved(trial) == [stored("1/b", "Bob"), stored("3/c", "Cy")]
}

test "an unsaved change is kept, unless another tab has saved that household since" {
  var trial = loaded([stored("1/a", "Ana"), stored("2/b", "Bo")])
  trial.put("a", :kept(home_of("Anna")))
  trial.put("b", :kept(home_of("Bob")))
  trial.catch_up([stored("1/a", "Ana"), stored("2/b", "Beau")])
  expect brief(trial) == ["1 Anna", "2 Beau"] and unsaved(trial) == [stored("1/a", "Anna")]
}

test "a household that was never saved gives way to one that another tab has saved" {
  var trial = Trial()
  trial.add("a", :kept(home_of("Ana")))
  trial.catch_up([stored("1/b", "Bo")])
  expect brief(trial) == ["1 Bo", "2 Ana"] and unsaved(trial) == [stored("2/a", "Ana")]
}

test "any wording comes back from storage" (words: Text) {
  var home = home_of("Ana")
  home.apply(:write(1, :first, words))
  var trial = Trial()
  trial.add("a", :kept(home))
  expect loaded(unsaved(trial)).find("a")?.home() == home
}
