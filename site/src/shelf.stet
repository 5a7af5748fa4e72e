// Keeps the trial and its classification in the browser, and knows which of its households this tab
// has open. Views read those here, but change them through edits.stet.
import page
import storage
import uuid
import ./classification { Classification }
import ./codebook
import ./household { Household }
import ./older_household
import ./trial { Stored, Trial, key_prefix }

const open_key = "open household"

// A new household is stored as this, since with no key a tab would take another tab's household.
const stored_for_new = ""

live classification_slot = storage.slot("classification", codebook.standard, shows_notice: false)

pub live known = @classification_slot.value
pub live is_classification_damaged = @classification_slot.is_unreadable
pub live is_classification_unsaved = @classification_slot.has_failed

pub var kept = load()

// This is none for a new household, which has no id until it has a resident.
pub var open_id = last_opened()

live other_tabs = storage.watch(key_prefix, on.outside_change: sync())

pub live open = @kept.folders.first_where(it => it.id == @open_id and it.contents is :kept(_))
pub live home = @open?.home() else Household()

pub live has_unsaved =
  @is_classification_unsaved or @kept.folders.any(folder => not folder.is_saved)

task settle_in {
  if older_household.bring_into(edit @kept) is some(id) { @open_id = id }
  set_open(@open_id)
}

// A new tab starts on the household that was last opened in any.
fn last_opened() -> Text? {
  stored = Storage.get(:session, open_key) else Storage.get(:local, open_key) else return none
  if stored == stored_for_new { none } else { stored }
}

fn remember_open(area: page.StorageArea) {
  _ = Storage.set(area, open_key, @open_id else stored_for_new)
}

fn all_stored() -> List<Stored> {
  Storage.keys(:local)
    .filter(key => key.starts_with(key_prefix))
    .filter_map(key => Stored { key, text: try Storage.get(:local, key) })
}

fn load() -> Trial {
  var found = Trial()
  found.catch_up(all_stored())
  found
}

// This also tries again with whatever couldn't be saved before.
fn save() {
  remember_open(:session)
  for folder in copy @kept.folders {
    if folder.unsaved() is some(next) and Storage.set(:local, next.key, next.text) {
      @kept.mark_saved(folder.id, next)
    }
  }

  older_household.clear_once_saved(@kept)

  // Unlike `set`, this goes on failing if another tab has saved a classification since.
  if @is_classification_unsaved {
    @classification_slot.change(_ => {})
  }
}

// Every change to the trial is made to its newest saved version, and is then saved.
fn update(make_change: fn()) {
  @kept.catch_up(all_stored())
  make_change()
  save()
}

// Another tab may have made room for what this one couldn't save.
fn sync() {
  update(() => {})
}

pub fn try_again() {
  if @has_unsaved { sync() }
}

pub fn set_open(id: Text?) {
  @open_id = id
  remember_open(:local)
  sync()
}

pub fn change_trial(make_change: fn(edit Trial)) { update(() => make_change(edit @kept)) }

// Changes the open household. With none open, a change that adds a resident starts one.
pub fn change_home(make_change: fn(edit Household)) {
  update(() => {
    var changed = @home
    make_change(edit changed)
    if @open?.id is some(id) {
      @kept.put(id, :kept(changed))
    } else if not changed.residents.is_empty() {
      id = "{uuid.v4(Random.bytes(16))}"
      @kept.add(id, :kept(changed))
      set_open(id)
    }
  })
}

// The slot saves the classification by itself. A change to it counts as a later change, like any
// other, for whatever couldn't be saved before.
fn update_classification<E>(make_change: fn() fails E) fails E {
  make_change()
  try_again()
}

pub fn change_classification<E>(make_change: pure fn(edit Classification) fails E) fails E {
  update_classification(() => @classification_slot.change(make_change))
}

// Unlike a change, this overwrites whatever another tab has saved.
pub fn replace_classification(next: Classification) {
  update_classification(() => @classification_slot.set(next))
}
