// The names that a trial's people have written, and that have no code.
import ./mentions { Mention }
import ./tally
import ./trial { CodedHome }

// `first` is the first of the spellings that match.
pub data Uncoded { first: Mention, people: Int }

// This covers the households that are left out too. The most people come first.
pub fn uncoded_names(all: [CodedHome]) -> List<Uncoded> {
  // Each name that has no code has a line, and no other name does.
  claim every it in all {
    every mention in it.mentioned {
      mention.reading.coding.code is not none
        or result.any(line => line.first.reading.is_same_as(mention.reading))
    }
  }

  claim every line in result { line.first.reading.coding.code is none }
  claim every at in 1..result.size { result[at - 1].people >= result[at].people }

  by_person = all.flat_map(it => {
    it.home.residents.map(person => without_code(mentions.of_resident(it.mentioned, person.id)))
  })

  most_first(tally.distinct(written_in(all)), by_person)
}

fn written_in(all: [CodedHome]) -> List<Mention> {
  claim every mention in result { mention.reading.coding.code is none }
  claim every it in all {
    every mention in it.mentioned {
      mention.reading.coding.code is not none or result.has(mention)
    }
  }

  all.flat_map(it => without_code(it.mentioned))
}

fn most_first(names: [Mention], by_person: [List<Mention>]) -> List<Uncoded> {
  claim every line in result { names.has(line.first) }
  claim every name in names { result.any(line => identical(line.first, name)) }
  claim every at in 1..result.size { result[at - 1].people >= result[at].people }

  names
    .map(first => Uncoded { first, people: by_person.count(own => has_name(own, first)) })
    .sorted_by(it => -it.people)
}

fn without_code(all: [Mention]) -> List<Mention> {
  all.filter(mention => mention.reading.coding.code is none)
}

fn has_name(own: [Mention], name: Mention) -> Bool {
  own.any(mention => name.reading.is_same_as(mention.reading))
}
