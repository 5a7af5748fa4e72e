// A button for something that goes away once it's pressed. The next one in its list then slides
// under the pointer, and the second half of a double click mustn't press that too.
pub view SingleClick(on.press, children: view(), ...button) {
  <button ... on.click={if event.click_count <= 1 { on.press() }}>
    children()
  </button>
}
