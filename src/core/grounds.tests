import ./evidence { Finding, Outcome }
import ./samples { GateChoice, generated_causes, generated_tree }
import ./verdicts { carry_upward }

test "the findings on a branch's grounds agree with it, and close it by themselves" (
  gates: [GateChoice; 5],
  outcomes: [Outcome; 5],
) {
  tree = generated_tree(gates)
  findings = List.filled_by(5, at => Finding { cause: generated_causes[at], outcome: outcomes[at] })
  carried = carry_upward(tree, findings)
  for at, causes in grounds(tree, carried) {
    cited = findings.filter(finding => tree.names_of(causes).has(finding.cause))
    expect cited.all(finding => finding.outcome.name == carried[at].name)
    expect carry_upward(tree, cited)[at] == carried[at]
  }
}
