// Traces each closed branch back to the causes whose findings closed it.
import bitset { BitSet }
import ./tree { Tree }
import ./verdicts { Verdict }

// Returns, for each node, the positions of the causes that its verdict rests on. An open node has
// none, and a closed cause has itself.
pub fn grounds(tree: Tree, verdicts: [Verdict]) -> List<BitSet> {
  var traced = List<BitSet>()
  for at, node in tree.nodes {
    var causes = BitSet()
    if verdicts[at].is_closed() {
      if node.kind is :cause { causes.add(at) }
      for input in node.inputs {
        if verdicts[input] == verdicts[at] { causes.add_all(traced[input]) }
      }
    }

    traced.push(causes)
  }

  traced
}
