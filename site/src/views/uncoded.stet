// The household's names that have no code, with the two ways to give them one.
import text_search
import unicode
import widgets/combobox
import /site/src/classification { Entry }
import /site/src/mentions
import /site/src/saved
import ./resident_form { Problem }
import ./wording { Words }

// `on.add` is given a name that should be a new language, and `on.file` the id of an entry that has
// just been given a name.
pub view UncodedNames(on.add: Text, on.file: Text) {
  uncoded =
    mentions.distinct(saved.mentioned).filter(mention => mention.reading.coding.code is none)

  if uncoded.is_empty() { return }

  <section class="sheet uncoded">
    <h3>"Written in, but not coded"</h3>
    for mention in uncoded key mention.reading.name {
      <UncodedName written={mention.reading.name} on.add={on.add(value)} on.file={on.file(value)}/>
    }
  </section>
}

view UncodedName(written: Str, on.add: Text, on.file: Text) {
  var problem = ""
  live name: Text = unicode.trim(written)

  fn file_under(entry: Entry) {
    saved.set_names(entry.id, :other, entry.other_names + [@name]) catch refusal {
      @problem = refusal.message
      return
    }

    on.file(entry.id)
  }

  <div class="row">
    <Words text={written}/>
    <div class="end"><EntryPicker name={@name} on.pick={file_under(value)}/></div>
    <button aria-label="Add {@name} as a new language" on.click={on.add(@name)}>
      "Add as a new language"
    </button>
  </div>
  <Problem text={@problem}/>
}

view EntryPicker(name: Str, on.pick: Entry) {
  var query = ""
  live offered = saved.known.in_order().filter(entry => text_search.contains(entry.label, @query))

  <combobox.Combobox
    aria-label="{name} is another name for"
    placeholder="Another name for…"
    text={@query}
    options={@offered}
    on.input={@query = value}
    on.pick={on.pick(value)}
  >
    view row(entry) { {entry.label} }
  </combobox.Combobox>
}
