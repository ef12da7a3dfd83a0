// Sample data for the tests.
import ./evidence { Finding, Outcome }
import ./tree { DrawnNode, Kind }
import ../words { Name }

pub fn names(spaced: Str) -> List<Name> { spaced.words().map(word => name(word)) }

pub fn name(text: Str) -> Name { Name.of(text) else panic("not a name") }

// Reads a sketch such as "top or a b; a; b".
pub fn sketch(text: Str) -> List<DrawnNode> {
  text.split(';').map(line => {
    parts = names(line)
    (own_name, title) = (parts[0], "About {parts[0]}")
    if parts.size == 1 { return DrawnNode { name: own_name, title } }
    kind: Kind = if parts[1] == "and" { :and_gate } else { :or_gate }
    DrawnNode { name: own_name, title, kind, inputs: parts[2..] }
  })
}

// The antenna stays folded if its hinge seized, its cable snagged, or both release bolts failed.
pub const antenna =
  "stuck or hinge cable release; release and primary backup; hinge; cable; primary; backup"

// Reads findings such as "hinge:excluded cable:unclear".
pub fn findings(text: Str) -> List<Finding> {
  text.words().map(word => {
    (cause, outcome) = word.cut(':')
    Finding {
      cause: name(cause),
      outcome: Outcome.from_name(outcome else "") else panic("not an outcome"),
    }
  })
}
