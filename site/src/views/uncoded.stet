// The household's names that have no code, with the two ways to give them one.
import text_search
import unicode
import widgets/combobox
import /site/src/classification { Entry }
import /site/src/mentions
import /site/src/saved
import ./wording { Words }

// `on.add` is given a name that should be a new language, and `on.file` the id of an entry that has
// just been given a name.
pub view UncodedNames(on.add: Text, on.file: Text) {
  uncoded =
    mentions.distinct(saved.mentioned).filter(mention => mention.reading.coding.code is none)

  if uncoded.is_empty() { return }

  <section class="sheet uncoded">
    <h3>"Written in, but not coded"</h3>
    for mention in uncoded key mention.reading.name {
      name: Text = unicode.trim(mention.reading.name)
      <div class="row">
        <Words text={mention.reading.name}/>
        <div class="end"><EntryPicker name={name} on.file={on.file(value)}/></div>
        <button aria-label="Add {name} as a new language" on.click={on.add(name)}>
          "Add as a new language"
        </button>
      </div>
    }
  </section>
}

view EntryPicker(name: Str, on.file: Text) {
  var query = ""
  live offered = saved.known.in_order().filter(entry => text_search.contains(entry.label, @query))

  fn file_under(entry: Entry) {
    on.file(entry.id)
    saved.set_names(entry.id, :other, entry.other_names + [name])
  }

  <combobox.Combobox
    aria-label="{name} is another name for"
    placeholder="Another name for…"
    text={@query}
    options={@offered}
    on.input={@query = value}
    on.pick={file_under(value)}
  >
    view row(entry) { {entry.label} }
  </combobox.Combobox>
}
