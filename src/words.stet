// The kinds of text that people send, with their sizes.

pub type Title = Text
  where not it.is_blank() and it.size <= 200, "must have 1 to 200 bytes, and not be blank"

// Names a node, a test or a part. There's only one case, so that "Hinge" can't slip past the
// protection of "hinge".
pub type Name = Text
  where 1 <= it.size <= 64 and it.bytes.all(byte => byte is 'a'..='z' | '0'..='9' | '-'),
    "must be 1 to 64 lower-case letters, digits or hyphens"

pub type Note = Text where it.size <= 1_000, "must have at most 1,000 bytes"
pub type Reason = Note where not it.is_blank(), "can't be blank"
