// The statistician's screen, where the classification is read and changed.
import browser
import icons { Icon }
import widgets/dialog
import /site/src/codebook
import /site/src/edits
import /site/src/shelf
import ./entry_details { EntryDetails }
import ./entry_dialog { EntryDialog }
import ./outline { Outline }
import ./uncoded { UncodedNames }

// This entry has every kind of name, and one that's ambiguous, so it's a good first sight.
var selected = "Dari"

action restore() {
  skip if running

  detail = "Your changes to it will be lost. Answers keep their wording."
  if await dialog.confirm(
    "Restore the standard classification?",
    detail: detail,
    accept: "Restore",
    is_destructive: true,
  ) {
    edits.restore_standard()
  }
}

pub view Editor() {
  var new_label: Text? = none

  <div class="sheets">
    <Heading on.add={@new_label = ""}/>
    <UncodedNames on.add={@new_label = value} on.file={@selected = value}/>
    <div class="editor">
      <section class="sheet"><Outline selected={@selected} on.select={@selected = value}/></section>
      <section class="sheet details" tabindex="-1">
        if shelf.known.find(@selected) is some(entry) {
          <EntryDetails key={entry.id} entry={entry}/>
        } else {
          <p class="muted">"Choose a language or a group to see its names."</p>
        }
      </section>
    </div>
  </div>
  if @new_label is some(label) {
    <EntryDialog first_label={label} on.save={@selected = value} on.close={@new_label = none}/>
  }
}

view Heading(on.add) {
  groups = shelf.known.entries.count(entry => entry.is_group)
  languages = shelf.known.entries.size - groups

  <header class="row">
    <hgroup>
      <h2>"The classification"</h2>
      <p>
        <span>
          "{languages.with_noun("language", "languages")} in {groups.with_noun("group", "groups")}."
        </span>
        " A change recodes every answer at once."
      </p>
    </hgroup>
    if shelf.known != codebook.standard {
      <button class="ghost" on.click={restore()}>
        <Icon name={icons.rotate_ccw}/>"Restore standard"
      </button>
    }
    <button
      class="ghost"
      on.click={Files.download(File([codebook.write(shelf.known)], "codebook.csv"))}
    >
      <Icon name={icons.download}/>"Codebook"
    </button>
    <button class="primary" on.click={on.add()}><Icon name={icons.plus}/>"Add an entry"</button>
  </header>
}
