# Notes

## Rules that must always hold
1. An unclear result never closes or reopens a branch, and nor does a write-off.
2. Conflicting results reopen a cause, and every branch whose closing rested on it.
3. No branch is closed without evidence, so the true explanation is never lost while the findings
   are right.
4. Nobody is handed a test, by a claim or a handover, that requires a part that a reported or
   written-off test destroyed. Nor are they handed one that destroys a part while a needed test still
   requires it intact, unless the board has given it precedence over that test.
5. A test is withdrawn only when it bears on no open cause.
6. A held test has exactly one holder, even while it's being handed over, and claiming never takes it
   from them. Only whoever holds it at that moment can report it, and so confirm or exclude a cause.
   The board may write it off, but a write-off that names a holder never ends someone else's test.
7. A finding is never lost, rewritten or replaced by a write-off, and is never shown as the work of
   someone who didn't enter it. Nobody outside the team sees or changes it.
8. An estimate is never evidence. It changes no verdict, no conclusion and no test's status, and no
   explanation is left out for being unlikely.
9. Whenever an explanation survives, the shares add up to 1, and they follow the current tree,
   findings and estimates. With no estimates, they affect no order.
10. A handover changes no finding, no verdict and no test's status, and leaves the queue as it was.
11. No account's name shuts it out of a team or a handover.
12. A redrawing that names a version never replaces a different tree.
13. A refused request, or an amendment that changes nothing, leaves the investigation as it was.

## Other rules
- A test bears on causes, and never on a gate. Its result has exactly one finding for each of them.
- A test is run once, even if its result is unclear or set aside. To repeat it, the board proposes it
  under a new name. Any result means that the parts in its `destroys` are gone.
- A claim never expires, and outlasts its holder's place on the team, until the board releases it,
  hands it over or writes it off. Releasing a test says that its parts are still intact. If they
  aren't, its holder reports it as unclear, or the board writes it off.
- A held test's holder or the board may hand it to anyone on the team, without their consent. Their
  name may be in any case, as in an appointment. Nothing records who held it before.
- A half-done teardown that can't be handed over has to be reported by its holder, or written off.
- A handover's refusals come in this order: 404, `not_claimed`, `not_yours`, `not_on_team`, and then
  those for its parts. Naming the present holder gets 200 whatever the test's status, unless they've
  left the team.
- The board may write off any test that someone holds, whatever its status, and even if the holder is
  on the board or has left the team. That's a result like any other, with an unclear finding on each
  cause, so it can't be undone, and its findings can be set aside.
- If a write-off meets a result or a release, one takes effect, and the other gets 409 `not_claimed`.
- Confirming a cause leaves its rivals open until they're settled, since two things may have gone
  wrong.
- Only a set-aside ends a conflict. No number of further results outvotes a finding, and one that's
  set aside stays in the evidence.
- A disputed cause reopens only the branches that rested on it. An AND gate with another excluded
  input stays closed.
- Needed tests that would each destroy a part that another needs are in a deadlock, and are all
  withheld. There, and only there, the board may give one precedence, with a reason. Its rivals in
  the deadlock then no longer hold it back, and aren't withdrawn.
- A precedence covers just the tests that were in the deadlock when it was given, and none that an
  engineer holds. Any change to either test's plan ends it, if only to its title or the order of a
  list, unless the chosen test is already done.
- A precedence counts only while the two tests would be in a deadlock without the board's rulings.
  Otherwise the chosen test is withheld again, even if it's held. The ruling stays on record, and
  counts again if they're back in one.
- The queue goes by share per unit of cost, and the explanations by share. Ties stay in the
  unweighted order. For tests, that's by `could_rule_out` per unit of cost, then by open causes per
  unit of cost, and then by name. For explanations, it's the fewest unconfirmed causes first.
- Shares are right to one part in a billion. Figures that are closer than that may be swapped, but
  the same state always gives the same order. A share below 1e-100 may be shown and ranked as 0.
- Any cause may be estimated, open or not. A request's estimates are saved all or none, and one that
  names a cause twice, or none at all, gets 400. Its reason has a set-aside's limits.
- Only a cause's latest estimate is kept, and nothing records that one was taken away. Taking away
  an estimate that isn't there succeeds.
- Before the tree is drawn, giving estimates gets 404 `no_tree`, as proposing tests does, and the
  list of estimates is empty.
- A redrawn tree keeps estimates by their causes' names. A name that stops being a cause loses its
  estimate for good, so an estimate never stops a redrawing.
- A redrawn tree keeps all findings, by their causes' names, so each cause that a test bears on has
  to stay a cause.
- A tree's version depends only on the nodes that it shows, so a tree that's put back as it was has
  its old version again. A flawed drawing gets 400 whatever its version.
- A `version` or a `holder` that's `null` counts as left out. An empty one doesn't.
- A tree that was saved without its order, by an earlier release, is shown with the fault first.
- A part exists by being named in a test, so two spellings are two parts.
- Anyone who can reach the server may sign up. They see an investigation only once its board has put
  them on the team.
- The board appoints any account by its name, without consent, and an engineer can't leave.
- The board always keeps at least one member.
- No test, investigation or account can be deleted.
- A tree's quota is 10,000 combinations, which are counted before those with a cause to spare are
  dropped.
- A batch of tests that's over a quota by itself gets 400. One that only overfills its investigation
  gets 409.
