// The buttons that go on to another household.
import icons { Icon }
import widgets/dialog
import /site/src/edits
import /site/src/navigation
import /site/src/shelf
import ./residents

// This is only drawn while there's nobody in the household.
pub view ExampleButton() {
  <button on.click={edits.fill_in_example()}>
    <Icon name={icons.users}/>"Try an example household"
  </button>
}

// With none, this starts a new household, even in place of one that has yet to get a resident.
pub action switch_to(id: Text?) {
  skip if running

  is_leaving = id is none or shelf.open?.id != id
  if is_leaving and residents.has_newcomer {
    detail = "Someone's details are still in the form, and will be dropped."
    if not await dialog.confirm(
      "Leave without adding them?",
      detail: detail,
      accept: "Leave",
      is_destructive: true,
    ) {
      return
    }
  }

  if is_leaving { residents.drop_newcomer() }
  navigation.open_household(id)
}

pub view NewHouseholdButton(...button) {
  <button ... on.click={switch_to(none)}>
    <Icon name={icons.house_plus}/>"Start a new household"
  </button>
}
