// The buttons that replace the whole household.
import icons { Icon }
import widgets/dialog
import /site/src/navigation
import /site/src/saved

// This is only drawn while there's nobody in the household.
pub view ExampleButton() {
  <button on.click={saved.fill_in_example()}>
    <Icon name={icons.users}/>"Try an example household"
  </button>
}

action start_over() {
  skip if running

  detail = "Everyone's answers will be erased."
  if await dialog.confirm(
    "Start a new household?",
    detail: detail,
    accept: "Erase",
    is_destructive: true,
  ) {
    saved.apply(:start_over)
    navigation.go_to(:residents)
  }
}

pub view StartOverButton() {
  <button class="ghost" on.click={start_over()}>
    <Icon name={icons.rotate_ccw}/>"Start a new household"
  </button>
}
