// The form that adds an entry, or renames and moves one.
import unicode
import widgets/dialog
import /site/src/classification { Entry }
import /site/src/codes
import /site/src/edits
import /site/src/shelf
import ./forms { Problem, if_changed }

// `entry` is none for a new one. `on.save` is given the id of the entry that was saved.
pub view EntryDialog(entry: Entry? = none, first_label: Str = "", on.save: Text, on.close) {
  var opened = entry
  var label: Text = entry?.label else first_label
  var group = codes.text(codes.parent(entry?.code else []))
  var is_group = false
  var problem = ""

  live title = if entry is some(it) { "Edit {it.label}" } else { "Add to the classification" }

  fn save() {
    place = codes.parse(@group) else []
    id = (if @opened is some(it) {
      name: Text = unicode.trim(@label)
      edits.revise_entry(
        it.id,
        if_changed(name, it.label),
        if_changed(place, codes.parent(it.code)),
      )
      it.id
    } else {
      edits.add_entry(@label, place, @is_group)
    }) catch refusal {
      @problem = refusal.message
      return
    }

    on.save(id)
    on.close()
  }

  <dialog.Dialog aria-label={@title} on.close={on.close()}>
    <form on.submit={save()}>
      <h2>{@title}</h2>
      <label>"Standard name" <input dir="auto" autocomplete="off" value={edit @label}/></label>
      if entry?.is_group != true { <GroupChoice code={edit @group}/> }
      if entry is none {
        <label>
          <input type="checkbox" checked={edit @is_group}/>"This is a group of languages"
        </label>
      }
      <Problem text={@problem}/>
      <footer>
        <button type="button" on.click={on.close()}>"Cancel"</button>
        <button class="primary">"Save"</button>
      </footer>
    </form>
  </dialog.Dialog>
}

view GroupChoice(edit code: Text) {
  <label>
    "Belongs to"
    <select value={edit @code}>
      <option value={codes.text([])}>{shelf.known.label_at([])}</option>
      for group in shelf.known.in_order() if group.is_group {
        <option value={codes.text(group.code)}>"{codes.text(group.code)} {group.label}"</option>
      }
    </select>
  </label>
}
