import icons { Icon }
import /site/src/navigation

// The buttons for the steps before and after this one.
pub view StepFooter() {
  <footer class="row">
    if navigation.step_after(-1) is some(previous) {
      <button class="ghost" on.click={navigation.go_to(previous)}>
        <Icon name={icons.arrow_left}/>"Back"
      </button>
    }
    if navigation.step_after(1) is some(next) {
      <button class="primary end" on.click={navigation.go_to(next)}>
        "Next: {navigation.title(next)}"
        <Icon name={icons.arrow_right}/>
      </button>
    } else {
      <button
        class="primary end"
        on.click={
          navigation.show(:record)
          Window.focus("step-title")
        }
      >
        "See the coded record"
        <Icon name={icons.arrow_right}/>
      </button>
    }
  </footer>
}
