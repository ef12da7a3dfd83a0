# Notes

## Open questions
- **Does confirming one cause end the search for others?** Here it doesn't. The other inputs of a
  confirmed OR gate stay open until they're settled, since two things may have gone wrong.
- **What ends a conflict?** No number of further results outvotes a finding. The board sets one
  aside, with a reason, and it stays in the evidence.
- **What if two needed tests would each destroy a part that the other needs?** Both are withheld, as
  the spec says, and would be for good. So in such a deadlock, and only there, the board may give
  one test precedence, with a reason. Its rivals in the deadlock then no longer hold it back, and
  aren't withdrawn. This is the one exception to rule 4.
- **Who records a teardown whose engineer has gone?** Nobody can. Only its holder reports a test,
  and the board's release says that the parts are intact, so tests that need them are handed out.
  The board can claim the test and report it as unclear, but not if it's withheld or withdrawn by
  then. The alternative is to let the board report a held test as unclear.
- **Who may have an account?** Anyone who can reach the server. They see an investigation only once
  its board has put them on the team. The quotas are for each investigation, and let one account
  store several GB, which is never freed. A full store refuses everyone's results, so a public server
  needs invitations.
- **Should joining a team need consent?** Here the board appoints any account by its name, and an
  engineer can't leave. So a stranger can add to someone's list of investigations. By dismissing
  them, a stranger also makes their retries of earlier writes get 409 `already_done`, in any
  investigation, instead of the first reply. Nothing is done twice.
- **Is 10,000 combinations enough?** They're counted before those with a cause to spare are dropped,
  so a tree with many shared causes can be refused though it has few explanations. Such a tree may
  fit with its nodes in another order. The alternative is a quota on the explanations themselves.

## Rules that must always hold
1. An unclear result never closes a branch.
2. Conflicting results reopen a cause, and every branch whose closing rested on it.
3. No branch is closed without evidence, so the true explanation is never lost while the findings
   are right.
4. Nobody is handed a test that destroys a part while a needed test still requires that part intact.
5. A job is withdrawn only when it bears on no open cause.
6. Two engineers never hold the same test, and only its holder reports it.
7. A reported finding is never lost or rewritten, and nobody outside the team sees or changes it.

## Other rules
- A test bears on causes, and never on a gate. Its result has exactly one finding for each of them.
- A test is run once, even if its result is unclear or set aside. To repeat it, the board proposes it
  under a new name. Any result means that the parts in its `destroys` are gone.
- A claim never expires, and outlasts its holder's place on the team, until the board releases it.
  Releasing a test says that its parts are still intact. If they aren't, report it as unclear.
- A disputed cause reopens only the branches that rested on it. An AND gate with another excluded
  input stays closed.
- A precedence covers just the tests that were in the deadlock when it was given, and none that an
  engineer holds. Amending either test ends it, unless the chosen test is already done.
- A precedence counts only while the two tests would be in a deadlock without the board's rulings.
  Otherwise the chosen test is withheld again, even if it's held. The ruling stays on record, and
  counts again if they're back in one.
- Tests that tie in the queue go by their open causes per unit of cost, and then by name. Every
  explanation weighs the same, since the spec gives no probabilities.
- A redrawn tree keeps all findings, by their causes' names, so each cause that a test bears on has
  to stay a cause.
- A tree that was saved without its order, by an earlier release, is shown with the fault first.
- A part exists by being named in a test, so two spellings are two parts.
- The board always keeps at least one member.
- No test, investigation or account can be deleted.
- A batch of tests that's over a quota by itself gets 400. One that only overfills its investigation
  gets 409.
