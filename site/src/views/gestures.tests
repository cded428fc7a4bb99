// Steps that several page tests take, and what they read back.
import json
import test_tabs { BrowserTab, css, open_tab }
import ../deed/deed { Deed }
import ../deed/language { Language }

// Opens a tab that has this deed, and nothing to undo.
pub fn open_with(deed: Deed) -> BrowserTab {
  tab = open_tab("/")
  tab.store(:unsent, "deed", json.encode(deed))
  tab
}

// Replaces a field's text at once. `type` presses every key, which is slow for a whole passage.
pub fn paste_over(tab: BrowserTab, field: Str, text: Str) {
  tab.type(field, "")
  tab.paste(field, text)
}

// Whether all of something is inside the open dialog's box, and that's inside a window this high.
pub fn is_in_view(tab: BrowserTab, target: Str, window_height: F64) -> Bool {
  (box, frame) = (tab.bounding_box(target), tab.bounding_box(css("dialog")))
  0.0 <= frame.y <= box.y and box.y + box.height <= frame.y + frame.height <= window_height
}

// Each pair's number and text, as one column of the sheets has them.
pub fn column(tab: BrowserTab, language: Language) -> List<Text> {
  tab.texts(css(".column[lang={language.tag}]")).map(text => text.words().list().join(" "))
}

// Each warning's clause, and then its headline.
pub fn warnings(tab: BrowserTab) -> List<Text> { tab.texts(css(".warning-card header > *")) }
