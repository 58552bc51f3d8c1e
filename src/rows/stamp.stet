// What several kinds of row have in common.

// Who did something, by their account's id, and when.
pub data Stamp { by: Text, at: Moment }

pub type Note = Text where it.char_count() <= 500, "Keep this to 500 characters."

pub type Reason = Text
  where not it.is_blank() and it.char_count() <= 500, "Say why, in up to 500 characters."
