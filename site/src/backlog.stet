// The names that a trial's people have written, and that have no code.
import ./mentions { Mention }
import ./trial { CodedHome }

// `first` is the first of the spellings that match.
pub data Uncoded { first: Mention, people: Int }

// This covers the households that are left out too. The most people come first.
pub fn uncoded_names(all: [CodedHome]) -> List<Uncoded> {
  by_person = all.flat_map(it => {
    it.home.residents.map(person => without_code(mentions.of_resident(it.mentioned, person.id)))
  })

  mentions.distinct(all.flat_map(it => without_code(it.mentioned)))
    .map(first => Uncoded { first, people: by_person.count(own => has_name(own, first)) })
    .sorted_by(it => -it.people)
}

fn without_code(all: [Mention]) -> List<Mention> {
  all.filter(mention => mention.reading.coding.code is none)
}

fn has_name(own: [Mention], name: Mention) -> Bool {
  own.any(mention => name.reading.is_same_as(mention.reading))
}
