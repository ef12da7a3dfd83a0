# Notes

## Rules that must always hold
1. An unclear result never closes or reopens a branch, and nor does a write-off.
2. Conflicting results reopen a cause, and every branch whose closing rested on it.
3. No branch is closed without evidence, so the true explanation is never lost while the findings
   are right.
4. Nobody is handed a test, by a claim or a handover, that requires a part that a reported or
   written-off test destroyed. Nor are they handed one that destroys a part while a needed test still
   requires it intact, unless the board has given it precedence over that test.
5. A test is withdrawn only when it bears on no open cause.
6. A held test has exactly one holder, even while it's being handed over, and claiming never takes it
   from them. Only whoever holds it at that moment can report it, and so confirm or exclude a cause.
   The board may write it off, but a write-off that names a holder never ends someone else's test.
7. A finding is never lost, rewritten or replaced by a write-off, and is never shown as the work of
   someone who didn't enter it. Nobody outside the team sees or changes it.
8. An estimate is never evidence. It changes no verdict, no conclusion and no test's status, and no
   explanation is left out for being unlikely.
9. Whenever an explanation survives, the shares add up to 1, and they follow the current tree,
   findings and estimates. With no estimates, they affect no order.
10. A handover changes no finding, no verdict and no test's status, and leaves the queue as it was.
11. No account's name shuts it out of a team or a handover.
12. A redrawing that names a version never replaces a different tree.
13. A refused request, or an amendment that changes nothing, leaves the investigation as it was.

## Other rules
- The board always keeps at least one member, and an engineer can't leave. No test, investigation or
  account can be deleted.
- An account's name may be sent in any case, in an appointment or a handover.
- A tree that's put back as it was has its old version again. A flawed drawing gets 400 whatever its
  version.
- A `version` or a `holder` that's `null` counts as left out. An empty one doesn't.
- A tree that was saved without its order, by an earlier release, is shown with the fault first.
- Before the tree is drawn, proposing tests or giving estimates gets 404 `no_tree`, and the list of
  estimates is empty.
- Confirming a cause leaves its rivals open until they're settled, since two things may have gone
  wrong.
- A part exists by being named in a test, so two spellings are two parts.
- A batch of tests that's over a quota by itself gets 400. One that only overfills its investigation
  gets 409.
- A test is run once, even if its result is unclear or set aside. To repeat it, the board proposes it
  under a new name. Any result means that the parts in its `destroys` are gone, so a holder who has
  spoiled one and learned nothing reports the test as unclear.
- A claim never expires, and outlasts its holder's place on the team.
- A handover needs no consent, and nothing records who held the test before. Its refusals come in this
  order: 404, `not_claimed`, `not_yours`, `not_on_team`, and then those for its parts. Naming the
  present holder gets 200 whatever the test's status, unless they've left the team.
- The board may write off any held test, whatever its status, and even its own. A write-off's findings
  can be set aside. If it meets a result or a release, one takes effect, and the other gets 409
  `not_claimed`.
- A precedence covers just the tests that were in the deadlock when it was given, and doesn't withdraw
  them. A change to a title or to the order of a list is enough to end it, unless the chosen test is
  already done.
- If a precedence's deadlock ends, the chosen test is withheld again, even if it's held. The ruling
  stays on record, and counts again if the two tests are back in a deadlock.
- The same state always gives the queue and the explanations in the same order.
- A cause may be estimated whether it's open or not. A request that names a cause twice, or none at
  all, gets 400.
- Only a cause's latest estimate is kept, and nothing records that one was taken away or dropped.
  Taking away an estimate that isn't there succeeds.
