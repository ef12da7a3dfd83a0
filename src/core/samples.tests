// Sample data for the tests.
import ./estimate { Estimate, Likelihood }
import ./evidence { Finding, Outcome, Ruling }
import ./job { Cost, Holder, Job, Plan }
import ./tree { DrawnNode, Kind, Tree }
import ../words { Name }

pub fn names(spaced: Str) -> List<Name> { spaced.words().map(word => name(word)) }

pub fn name(text: Str) -> Name { Name.of(text) else panic("not a name") }

// Reads a sketch such as "top or a b; a; b".
pub fn sketch(text: Str) -> List<DrawnNode> {
  text.split(';').map(line => {
    parts = names(line)
    (own_name, title) = (parts[0], "About {parts[0]}")
    if parts.size == 1 { return DrawnNode { name: own_name, title } }
    kind: Kind = if parts[1] == "and" { :and_gate } else { :or_gate }
    DrawnNode { name: own_name, title, kind, inputs: parts[2..] }
  })
}

// The antenna stays folded if its hinge seized, its cable snagged, or both release bolts failed.
pub const antenna =
  "stuck or hinge cable release; release and primary backup; hinge; cable; primary; backup"

// Reads findings such as "hinge:excluded cable:unclear".
pub fn findings(text: Str) -> List<Finding> {
  text.words().map(word => {
    (cause, outcome) = word.cut(':')
    Finding {
      cause: name(cause),
      outcome: Outcome.from_name(outcome else "") else panic("not an outcome"),
    }
  })
}

pub const ruling = Ruling { by: "ann", at: Moment.epoch(), reason: "So ruled" }

pub fn estimate(likelihood: F64) -> Estimate {
  Estimate { likelihood: Likelihood.of(likelihood) else panic("not a likelihood"), ruling }
}

// Reads estimates such as "hinge:0.01 cable:0.5".
pub fn estimates(text: Str) -> Map<Text, Estimate> {
  Map.of(text.words().list(), word => {
    (cause, likelihood) = word.cut(':')
    (Text(cause), estimate(likelihood?.to_float() else panic("not a number")))
  })
}

pub const generated_causes: List<Name> = ["a", "b", "c", "d", "e"]

pub data GateChoice { is_and: Bool, inputs: [u8; 2] }

// Builds a tree over `generated_causes`, in which nodes are often shared. The last gate is the top.
pub fn generated_tree(gates: [GateChoice]) -> Tree {
  var nodes = generated_causes.map(cause => DrawnNode { name: cause, title: "A cause" })
  for at, gate in gates {
    var inputs = List<Name>()
    for choice in gate.inputs {
      inputs.push_unique(nodes[nodes.size - 1 - choice % nodes.size].name)
    }

    if at == gates.size - 1 {
      for node in nodes {
        if not nodes.any(other => other.inputs.has(node.name)) { inputs.push_unique(node.name) }
      }
    }

    kind: Kind = if gate.is_and { :and_gate } else { :or_gate }
    nodes.push(DrawnNode { name: "gate-{at}", title: "A gate", kind, inputs })
  }

  Tree(nodes)
}

pub fn plan(causes: Str, cost: Cost = 1, needs_intact: Str = "", destroys: Str = "") -> Plan {
  Plan {
    title: "A test",
    cost,
    causes: names(causes),
    needs_intact: names(needs_intact),
    destroys: names(destroys),
  }
}

pub fn holder(id: Str) -> Holder { Holder { id, name: id, since: Moment.epoch() } }

pub fn claimed(take job: Job) -> Job {
  job.assign(holder("bo"))
  job
}

pub fn reported(take job: Job, found: Str) -> Job {
  job.assign(holder("bo"))
  job.report("bo", Moment.epoch(), findings(found))
  job
}

pub fn written_off(take job: Job) -> Job {
  job.assign(holder("bo"))
  job.write_off(holder("ann"), Moment.epoch(), "No record")
  job
}
