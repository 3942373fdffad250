// Scrolls the page to what a press has shown.
import browser

// Shows the elements that match these selectors. If there's no room for them all, the earlier win.
pub action show(selectors: List<Text>) {
  restart if running

  await next_draw()

  // Each scroll goes no further than it must, so it keeps in sight all that it can of the others.
  for selector in reverse selectors {
    for element in document.query_selector_all(selector) {
      element.scroll_into_view(block: :nearest)
    }
  }
}

// `Window.focus` would scroll a hidden button to the middle of the window, whatever that hid.
pub action focus(id: Text) {
  restart if running

  await next_draw()
  if document.get_element_by_id(id) is some(element) { element.focus(prevent_scroll: true) }
}
