// Says which household is open, and what has gone wrong with storage.
import icons { Icon }
import /site/src/shelf

pub view OpenHousehold() {
  <p class="open-household">
    <Icon name={icons.house}/>
    <strong>
      if shelf.open is some(folder) { "Household {folder.number}" } else { "New household" }
    </strong>
    if shelf.home.is_left_out { <span class="badge">"Left out of the counts"</span> }
  </p>
}

pub view StorageAlerts() {
  live damaged = shelf.kept.folders
    .filter(folder => folder.contents is :damaged(_))
    .map(folder => "{folder.number}")

  if shelf.has_unsaved {
    <p class="alert danger unsaved" role="alert">
      "This browser couldn't save your latest changes, so they'll be lost if you close or reload this tab. "
      "Its storage may be full or turned off."
      if shelf.is_classification_unsaved {
        " An edit to the classification also can't be saved once another tab has saved one."
      }
    </p>
  }
  if not @damaged.is_empty() {
    <p class="alert danger" role="alert">
      if @damaged is [only] {
        "Household {only} is damaged. It couldn't be read, and isn't counted."
      } else {
        "Households {@damaged.join(", ")} are damaged. They couldn't be read, and aren't counted."
      }
    </p>
  }
  if shelf.is_classification_damaged {
    <p class="alert danger" role="alert">
      "The classification that was saved in this browser couldn't be read, so it has started afresh."
    </p>
  }
}
