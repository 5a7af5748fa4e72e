// One entry of the classification, with its names.
import icons { Icon }
import widgets/combobox { Option }
import widgets/dialog
import /site/src/classification { Entry, NameKind }
import /site/src/codes
import /site/src/derived
import /site/src/edits
import /site/src/readings
import /site/src/shelf
import ./entry_dialog { EntryDialog }
import ./forms { Problem }

action remove(entry: Entry) {
  skip if running

  title = if entry.is_group {
    "Remove {entry.label}, and all that's in it?"
  } else {
    "Remove {entry.label}?"
  }

  detail = "Answers keep their wording, and are coded again without it."
  if await dialog.confirm(title, detail: detail, accept: "Remove", is_destructive: true) {
    edits.remove_entry(entry.id)
  }
}

pub view EntryDetails(entry: Entry) {
  var is_editing = false

  kind = if entry.is_group { "A group" } else { "A language" }

  <header class="row">
    <hgroup>
      <h3>{entry.label}</h3>
      <p class="place">
        <code class.group={entry.is_group}>{codes.text(entry.code)}</code>
        " {kind} in {shelf.known.label_at(codes.parent(entry.code))}"
      </p>
    </hgroup>
    <button class="ghost end" on.click={@is_editing = true}>
      <Icon name={icons.pencil}/>
      if entry.is_group { "Rename" } else { "Rename or move" }
    </button>
    <button class="ghost icon" aria-label="Remove {entry.label}" on.click={remove(entry)}>
      <Icon name={icons.trash}/>
    </button>
  </header>
  for names in NameKind.all { <NamesField entry={entry} kind={names}/> }
  <AmbiguousNames entry={entry}/>
  if @is_editing {
    <EntryDialog key={entry.id} entry={copy entry} on.close={@is_editing = false}/>
  }
}

view NamesField(entry: Entry, kind: NameKind) {
  var problem = ""

  fn save(given: [Text]) {
    @problem = ""
    edits.set_names(entry.id, kind, given) catch refusal { @problem = refusal.message }
  }

  <div class="stack names-{kind.name}">
    <label for="names-{kind.name}">{kind.title}</label>
    <combobox.MultiSelect
      id="names-{kind.name}"
      placeholder="Add a name"
      allows_custom={true}
      options={[]}
      no_options=""
      chosen={entry.names(kind).map(name => Option { value: name, label: name })}
      on.change={save(value.map(option => option.label))}
    />
    <Problem text={@problem}/>
  </div>
}

view AmbiguousNames(entry: Entry) {
  live ambiguous = Set.of(entry.all_names())
    .keys()
    .map(name => readings.read_name(derived.lexicon, name))
    .filter(reading => reading.coding.outcome == :asking)

  <div class="stack ambiguous">
    <strong>"Names that lead to a follow-up"</strong>
    if @ambiguous.is_empty() {
      <p class="muted">"There are none. To get one, give the same name to two languages."</p>
    }
    for reading in @ambiguous key reading.name {
      labels = reading.coding.meanings.map(meaning => meaning.label)
      <p>
        "“"
        <bdi>{reading.name}</bdi>
        "” "
        <span class="muted">"could mean {labels.join(", ")}."</span>
      </p>
    }
  </div>
}
