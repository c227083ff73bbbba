// A button that ignores the second click of a double click. By then the first has changed the page,
// and the second would answer, undo or put back something that the clerk hasn't read.
pub view SingleClickButton(on.press, children: view(), ...button) {
  <button on.click={if event.click_count < 2 { on.press() }} ...>
    children()
  </button>
}
