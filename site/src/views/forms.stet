// What the page's forms and dialogs have in common.

// A dialog saves only the fields that were changed in it, since another tab may have changed the
// rest.
pub fn if_changed<T: Equal + Copy>(now: T, at_first: T) -> T? {
  if now == at_first { none } else { now }
}

// Says what's wrong with a form, if anything is.
pub view Problem(text: Str) {
  if not text.is_empty() { <p class="danger problem" role="alert">{text}</p> }
}
