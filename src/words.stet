// The kinds of text that people send, with their sizes.

pub type Title = Text
  where not it.is_blank() and it.size <= 200, "must have 1 to 200 bytes, and not be blank"
