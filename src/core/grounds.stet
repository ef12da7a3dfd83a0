// Traces each closed branch back to the causes whose findings closed it.
import bitset { BitSet }
import ./evidence { Finding, was_found }
import ./tree { Tree, obeys_gates }
import ./verdicts { Verdict, follow_from }

// A closed node rests on each cause that it reaches through nodes with its own verdict.
pub spec fn rests_on(tree: Tree, verdicts: [Verdict], at: Size, cause: Int) -> Bool {
  decreases at

  node = tree.nodes.get(at) else return false
  verdicts.get(at) is some(:confirmed | :excluded)
    and ((node.kind is :cause and cause == at) or any input in node.inputs {
      verdicts.get(input) == verdicts.get(at) and rests_on(tree, verdicts, input, cause)
    })
}

// Returns, for each node, the positions of the causes that its verdict rests on. An open node has
// none, and a closed cause has itself.
pub fn grounds(tree: Tree, verdicts: [Verdict]) -> List<BitSet> {
  require verdicts.size == tree.nodes.size
  claim result.size == tree.nodes.size
  claim every at, causes in result {
    every cause: Int { causes.has(cause) == rests_on(tree, verdicts, at, cause) }
  }

  var traced = List<BitSet>()
  for at, node in tree.nodes {
    var causes = BitSet()
    if verdicts[at].is_closed() {
      if node.kind is :cause { causes.add(at) }
      for done, input in node.inputs {
        invariant every cause: Int {
          causes.has(cause)
            == ((node.kind is :cause and cause == at) or any seen in node.inputs[..done] {
              verdicts[seen] == verdicts[at] and traced[seen].has(cause)
            })
        }

        if verdicts[input] == verdicts[at] { causes.add_all(traced[input]) }
      }
    }

    traced.push(causes)
  }

  traced
}

// A branch rests only on causes that a standing finding settled its way, and that none disputes.
pub proof fn grounds_are_unopposed(
  tree: Tree,
  findings: [Finding],
  verdicts: [Verdict],
  at: Size,
  cause: Int,
) {
  require follow_from(tree, findings, verdicts), rests_on(tree, verdicts, at, cause)
  claim tree.nodes.get(cause) is some(node)
    and node.kind is :cause
    and was_found(findings, node.name, :confirmed) == (verdicts.get(at) == :confirmed)
    and was_found(findings, node.name, :excluded) == (verdicts.get(at) == :excluded)
  decreases at

  if tree.nodes[at].inputs.first_where(
    input => verdicts[input] == verdicts[at] and rests_on(tree, verdicts, input, cause)
  ) is some(input) {
    grounds_are_unopposed(tree, findings, verdicts, input, cause)
  }
}

// No branch is closed without evidence.
pub proof fn closed_branch_has_grounds(
  tree: Tree,
  findings: [Finding],
  verdicts: [Verdict],
  at: Size,
) {
  require tree.is_sound(), follow_from(tree, findings, verdicts)
  require verdicts.get(at) is some(:confirmed | :excluded)
  claim any cause in 0..=at { rests_on(tree, verdicts, at, cause) }
  decreases at

  if tree.nodes[at].inputs.first_where(input => verdicts[input] == verdicts[at]) is some(input) {
    closed_branch_has_grounds(tree, findings, verdicts, input)
  }
}

// If the causes that a branch rests on were judged rightly, so was it, whatever else is wrong.
pub proof fn grounds_are_enough(
  tree: Tree,
  findings: [Finding],
  verdicts: [Verdict],
  happened: [Bool],
  at: Size,
) {
  require follow_from(tree, findings, verdicts), obeys_gates(tree.nodes, happened)
  require verdicts.get(at) is some(:confirmed | :excluded)
  require every cause: Int {
    if rests_on(tree, verdicts, at, cause) { happened.get(cause) == (verdicts[at] is :confirmed) }
  }

  claim happened[at] == (verdicts[at] is :confirmed)
  decreases at

  prove every input in tree.nodes[at].inputs {
    if tree.nodes[at].kind is not :cause and verdicts[input] == verdicts[at] {
      happened[input] == (verdicts[at] is :confirmed)
    }
  } by {
    grounds_are_enough(tree, findings, verdicts, happened, input)
  }
}
