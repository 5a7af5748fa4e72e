// Takes turns at random to reply to an answer's follow-ups and to edit the classification, and
// checks after each turn that what the respondent said still stands.
import json
import random
import ./classification { Classification }
import ./codebook { standard }
import ./coding { Reply }
import ./household { Household }
import ./lexicon { Lexicon }
import ./mentions { Mention }
import ./notes { Note }
import ./readings
import ./spelling
import ./tally

// There are few of each, so that edits and replies often meet.
const languages: List<Text> = ["Hindi", "Urdu", "Iranian Persian", "Dari", "Portuguese"]
const written: List<Text> = ["Farsi", "Farsi", "Hindustani", "Hindi", "Portugese", "Zhuang"]
const joints: List<Text> = ["/", "/", " and ", ", ", " and/or "]

fn few_languages() -> Classification {
  var known = Classification()
  for entry in standard.entries {
    if languages.has(entry.id) or (entry.is_group and entry.code.starts_with([1])) {
      known.insert(entry) catch _ { panic("the standard has it") }
    }
  }

  known
}

const at_first = few_languages()

// A reply, the items that its name began at then, and the languages that she saw and didn't choose.
data Given { reply: Reply, places: List<Int>, passed_over: List<Text> }

// Ana has one answer. `given` is what she'd remember of her replies to it.
data Story {
  dice: random.Rng,
  home: Household,
  lexicon: Lexicon = Lexicon(at_first),
  given: Map<Text, Given> = Map(),
}

fn Story.new(seed: u64) -> Story {
  var story = Story { dice: random.new(seed), home: Household() }
  var words = story.pick(written)
  for _ in 0..story.dice.below(5) { words += story.pick(joints) + story.pick(written) }

  story.home.apply(:add_resident("Ana", 9))
  story.home.apply(:write(1, :first, words + story.pick(["", " ", ","])))
  story
}

fn Story.pick(edit self, choices: [Text]) -> Text { choices[@dice.below(choices.size)] }
fn Story.words(self) -> Text { @home.answers[0].words }
fn Story.mentioned(self) -> List<Mention> { mentions.in_household(@home, @lexicon) }
fn Story.split(self) -> List<Text> { @mentioned().map(it => it.reading.name) }

fn items_of(name: Str) -> List<Text> { spelling.list_items(name).map(it => it.words.trim()) }

fn Story.places(self, name: Str) -> List<Int> {
  var places = List<Int>(), at = 0
  for it in @split() {
    if it == name { places.push(at) }
    at += items_of(it).size
  }

  places
}

fn Story.edit_classification(edit self) {
  var known = @lexicon.known
  label = @pick(languages)
  id = known.entries.first_where(it => it.label == label)?.id else ""
  items = spelling.list_items(@words())
  from = @dice.below(items.size)
  stretch = spelling.rejoin(items[from..].first_items(1 + @dice.below(3)))
  match @dice.below(10) {
    0..=3 => for entry in copy known.entries {
      if entry.id == id or (not entry.is_group and @dice.below(4) == 0) {
        known.set_names(entry.id, :other, Set.of(entry.other_names + [stretch]).keys())
      }
    }
    4 => known.set_names(@pick([id, "Persian languages"]), :other, [])
    5 | 6 => known.remove(id)
    7 => if id == "" { known.add("new {@dice.below(1_000_000_000)}", label, [1]) }
    8 => known.move(id, [1, 6, 1])
    else => known = at_first
  } catch _ {
    panic("each of these edits is valid")
  }

  @lexicon = Lexicon(known)
}

// Answers a name's follow-up, or else takes back its reply.
fn Story.respond(edit self) {
  all = @mentioned()
  mention = all[@dice.below(all.size)]
  (name, coded) = (mention.reading.name, mention.reading.coding)
  if coded.outcome == :asking {
    reply: Reply = match @dice.below(5) {
      0 => :unsure
      1 => coded.rejection()
      else => coded.choice(@pick(coded.meanings.map(it => it.id)))
    }

    passed_over = coded.meanings.map(it => it.id).filter(id => match reply {
      :unsure => false
      :none_of(_) => true
      :means(chosen, _) => id != chosen
    })

    @given[name] = Given { reply, places: @places(name), passed_over }
    add_note(edit @home, @lexicon, mention, Note.of(reply))

    // A reply doesn't change how the rest of its answer is read.
    expect @split() == all.map(it => it.reading.name)
  } else if @dice.below(3) == 0 {
    _ = @given.swap_remove(name)
    add_note(edit @home, @lexicon, mention, Note {})
  }

  @home = json.decode<Household>(json.encode(@home)) catch _ { panic("it was just saved") }
}

fn Story.expect_replies_stand(self) {
  // Each item that was written is in one name.
  expect @split().flat_map(name => items_of(name)) == items_of(@words())
  if @given.is_empty() { expect @split() == @lexicon.names_in(@words()) }

  counted = tally.languages(@mentioned())
  for name, it in @given {
    expect it.places.all(place => @places(name).has(place))
    if it.reply is :means(id, _) and @lexicon.known.find(id) is some(chosen) {
      expect counted.count(code => code == chosen.code) == 1
    }
  }
}

fn Story.expect_fair_refusals(self) {
  for mention in @mentioned() {
    (name, coded) = (mention.reading.name, mention.reading.coding)
    passed_over = @given.get(name)?.passed_over else []
    if coded.outcome == :rejected { expect coded.meanings.all(it => passed_over.has(it.id)) }

    // Once a chosen language has gone, all that's left of the reply is what she passed over.
    some(:means(id, _)) = @given.get(name)?.reply else continue
    if @lexicon.known.find(id) is not none { continue }

    later = mentions.later_items(@lexicon, mention.answer, name)
    afresh = readings.read_in_list(@lexicon, name, later, none).coding
    if afresh.meanings is [only] and passed_over.has(only.id) {
      expect coded.outcome == :rejected and coded.code is none
    } else {
      expect coded == afresh
    }
  }
}

test "whatever is edited, a reply keeps its name, and turns down only what was passed over" (
  seed: u64,
) {
  set_time_limit(120s)

  var story = Story(seed)
  for _ in 0..30 {
    if story.dice.below(2) == 0 { story.edit_classification() } else { story.respond() }
    story.expect_replies_stand()
    story.expect_fair_refusals()
  }
}
