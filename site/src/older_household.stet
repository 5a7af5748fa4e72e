// Before the page had trials, it kept one household under a key of its own. This brings that
// household into the trial.
import codec
import sha256
import storage
import ./household { Household }
import ./trial { Contents, Trial }

const older_key = "household"

live older_slot = storage.slot(older_key, Household())

// Returns the household's id, if there is one to open.
pub fn bring_into(edit kept: Trial) -> Text? {
  (id, contents) = try find()
  if kept.find(id) is none { kept.add(id, contents) }
  id
}

// The old key has the only copy until the trial's is saved, which a full browser may put off.
pub fn clear_once_saved(kept: Trial) {
  if find() is some((id, _)) and kept.find(id)?.stored is not none {
    _ = Storage.set(:local, older_key, none)
  }
}

// Its id comes from its text, so that tabs that open together bring in the same household. One with
// nobody in it isn't worth a number.
fn find() -> (Text, Contents)? {
  text = try Storage.get(:local, older_key)
  if @older_slot.found is some(found) and found.residents.is_empty() { return none }
  (codec.hex(sha256.sha256(text)), Contents.read(text))
}
