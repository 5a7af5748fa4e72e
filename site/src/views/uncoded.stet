// The trial's names that have no code, with the two ways to give them one.
import text_search
import unicode
import widgets/combobox
import /site/src/backlog
import /site/src/classification { Entry }
import /site/src/derived
import /site/src/edits
import /site/src/shelf
import ./forms { Problem }
import ./wording { Words }

// `on.add` is given a name that should be a new language, and `on.file` the id of an entry that has
// just been given a name.
pub view UncodedNames(on.add: Text, on.file: Text) {
  live uncoded = backlog.uncoded_names(derived.all_homes)

  if @uncoded.is_empty() { return }

  <section class="sheet uncoded">
    <hgroup>
      <h3>"Written in, but not coded"</h3>
      <p>"{@uncoded.size.with_noun("name", "names")}, from all the households."</p>
    </hgroup>
    <div class="names">
      for it in @uncoded key it.first.reading.name row_height 44 {
        <UncodedName
          written={it.first.reading.name}
          people={it.people}
          on.add={on.add(value)}
          on.file={on.file(value)}
        />
      }
    </div>
  </section>
}

view UncodedName(written: Str, people: Int, on.add: Text, on.file: Text) {
  var problem = ""
  live name: Text = unicode.trim(written)

  fn file_under(entry: Entry) {
    edits.set_names(entry.id, :other, entry.other_names + [@name]) catch refusal {
      @problem = refusal.message
      return
    }

    on.file(entry.id)
  }

  <div class="name">
    <div class="row">
      <Words text={written}/>
      <small class="muted people">{people.with_noun("person", "people")}</small>
      <div class="end"><EntryPicker name={@name} on.pick={file_under(value)}/></div>
      <button aria-label="Add {@name} as a new language" on.click={on.add(@name)}>
        "Add as a new language"
      </button>
    </div>
    <Problem text={@problem}/>
  </div>
}

view EntryPicker(name: Str, on.pick: Entry) {
  var query = ""
  live offered = shelf.known.in_order().filter(entry => text_search.contains(entry.label, @query))

  <combobox.Combobox
    aria-label="{name} is another name for"
    placeholder="Another name for…"
    text={@query}
    options={@offered}
    on.input={@query = value}
    on.pick={on.pick(value)}
  >
    view row(entry) { {entry.label} }
  </combobox.Combobox>
}
