// Steps that several page tests take.
import test_tabs { BrowserTab }

// Replaces a field's text at once. `type` presses every key, which is slow for a whole passage.
pub fn paste_over(tab: BrowserTab, field: Str, text: Str) {
  tab.type(field, "")
  tab.paste(field, text)
}
