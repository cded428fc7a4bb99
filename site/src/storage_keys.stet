// What the browser keeps, by its keys in storage.

pub const deed_key = "deed"

// The deed's slot copies a text that it couldn't read to this key, before it saves over that text.
pub const replaced_key = "{deed_key}.unread"

// This has the unread text whose notice was closed last.
pub const closed_key = "{deed_key}.closed"
