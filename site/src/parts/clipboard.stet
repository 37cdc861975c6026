import widgets/toasts

// Copies a text, and says whether that worked.
pub fn put(text: Str, notice: Str) {
  if await Clipboard.write(text) {
    toasts.show(notice, kind: :success)
  } else {
    toasts.show("This browser wouldn't copy it.", kind: :error)
  }
}
