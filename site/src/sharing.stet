// Handing a link to a friend.
import browser
import widgets/toasts

// The whole address of this page, with a query string of our own.
pub fn link(query: Str) -> Text { "{window.origin}{window.location.pathname}{query}" }

pub action to_clipboard(text: Text, thanks: Text) {
  skip if running

  if await Clipboard.write(text) {
    toasts.show(thanks, kind: :success)
  } else {
    apology = "The browser wouldn’t copy this, so here it is: {text}"
    toasts.show(apology, kind: :error, duration: 0s)
  }
}
