# Reviews

## 2027-01-08, at bc7f27a
One bug was found. The program wasn't changed.

### Bug: an account that's named by an email address can't be put on a team, or handed a test
**Input.** `POST /join` with `{"name":"bob@lab.example","password":"a long password"}` gets 200 and a
token. The account can log in, and open an investigation. Then:

| Request | Right answer | What the program did |
|-|-|-|
| ann, on her own board, sends `POST /team` with `{"name":"bob@lab.example","role":"engineer"}` | 200, and he's on the team | 400, `name: has no account`. His `GET` of her investigation is still 404 |
| He opens an investigation, appoints ann, draws a tree and proposes `soak`, which she claims. Either of them sends `POST /tests/soak/handover` with `{"to":"bob@lab.example"}` | 200, `held_by` him | 400 `not_on_team`, though `GET /investigations/:id` lists him on the team |
| He holds `soak`, and hands it to himself | 200, with no change | 400 `not_on_team` |

**Why.** NOTES.md says that the board appoints any account by its name, and that a test may be handed
to anyone on the team. README.md gives `not_on_team` only when nobody on the team has that name. A
work address is an ordinary name to sign up with, and nothing says not to use one. Both refusals say
something false, and no route renames or deletes the account. A restart doesn't help.

### For the owner to decide
Each of these was seen, and follows README.md or NOTES.md, but could hurt a user. The worst is first.
1. **A write-off can hit a holder that the board didn't mean.** bob hands `fire` to cyd, and then the
   board's write-off, "bob has gone", arrives. It gets 200, with `written_off_from` cyd. Her result
   then gets 409 `not_claimed`, the part counts as destroyed, and none of that can be undone. Should
   a write-off name the holder that it expects?
2. **A half-done teardown can't always pass to the next shift.** bob holds `section`, and the board
   proposes `swing`, which needs its part. Handing `section` over now gets 409 `withheld`, even from
   the board. The ticket lists no such refusal. This is the open question in NOTES.md.
3. **An amendment that changes nothing still erases a precedence.** `x` and `y` destroy the same
   part. The board gives `x` precedence, and bob claims it. `PATCH /tests/y` with `{}` then makes `x`
   `withheld`, and the ruling and its reason are gone. While bob holds `x`, it can't be handed over,
   and giving the precedence again gets 409 `no_deadlock`.
4. **A stranger can spoil anyone's retries.** eve appoints bob to an investigation of her own, and
   removes him. His retry of a claim elsewhere gets 409 `already_done`, without the test's name.
5. **Two accounts can look the same.** `bob` and `bоb` (with a Cyrillic о) can both sign up and sit
   on one team. Holders and evidence are shown by name alone.
6. **A small tree can be over the quota.** Take the AND of four ORs of ten causes each, and OR that
   with the first ten causes. It has 46 nodes and 10 explanations, and gets 400.
7. **An estimate can go without a trace.** Leaving out `likelihood` takes it away, and no route shows
   who did that, or why.

### Tried, with no bug found
- 25,200 random steps over 280 investigations, against a separate model with exact fractions. It
  covered each change to a tree, a test or an estimate, and compared the statuses, the queue, the
  shares, the explanations, the closed branches, the deadlocks and the evidence after every step.
- Misspelled, repeated, null and out-of-range fields, odd paths and pages, flawed trees, accented
  names in either case, and README.md's example as written.
- Each route of an investigation as an outsider, as a removed member and with no token.
- 200 races of a result, a handover, a write-off and a claim. Eight clients also worked through 1,000
  tests with retries while the server was killed five times, and no result was lost or doubled.
- A second server on the same data and a data file cut in half, which are both refused at startup,
  and a data folder behind a link.
- 10,000 explanations of 959 causes each, 9,990 findings with the longest notes, a chain of 500 gates,
  and 1,000 tests in one deadlock with 999 precedences. Each timed request took under half a second.

## 2027-01-08, second review, at 2997ed2
No new bug was found. The program wasn't changed.

**The bug above is still there, and isn't only about real addresses.** Accounts named `jo@lab` and
`jo@` also sign up and log in, and then get `name: has no account` when they're appointed. `@jo` works.

### For the owner to decide
Each of these was seen, and breaks no rule in README.md or NOTES.md, but could hurt a user. The worst
is first.
1. **One board member's redrawing can silently undo another's.** bob fetches the tree. ann adds the
   cause `ice`, and estimates it at 0.9. bob corrects a title in his copy and sends it, and gets 204.
   `ice` and its estimate are gone, with no record of either.
   Should a redrawing name the version that it replaces?
2. **A cause that has been tested can never be split into finer ones.** `hinge` gets an unclear
   result, and the board redraws it as `ice` OR `weld`. That gets 409 `cause_in_use`, even once the
   finding is set aside.
3. **A test that can't change the answer can hold back the one that would.** The fault is `a` OR
   (`a` AND `b`), so `a` is the only explanation, but `b` counts as open. `look` (on `b`, cost 1,000)
   needs a part that `cut` (on `a`, cost 1) destroys. The queue has only `look`, with a share of 0.
   `cut` is withheld, and giving it precedence gets 409 `no_deadlock`.
4. **A withdrawn teardown doesn't show that its part is needed.** bob holds `cut`, the board proposes
   `swing`, which needs its part, and then `cut` is withdrawn. It's shown with an empty
   `withheld_for`, yet handing it over gets 409 `withheld`. Neither reply tells bob that it's
   `swing` that he'd spoil by finishing it.
5. **A retried claim can tell an engineer that he holds a test that he doesn't.** bob claims `t` with
   an `Idempotency-Key`, and it's handed to ann. His retry gets 200 with `held_by` bob. Only the
   header `x-already-done`, which README.md doesn't mention, marks the reply as an old one.
6. **`/healthz` stays 200 while nothing can be saved.** With the data folder removed from under the
   running server, each claim and result got 503. A restart then began with no data, and only the
   log warned of it. README.md mentions neither `DATA_THERE=1`, which the log advises, nor backups.
7. **A damaged `?from=` starts the list again.** `GET /investigations?from=zz`, or a `next` that was
   cut short, gets 200 and the first page.

### Tried, with no bug found
- Data saved by three earlier versions (fb20e8a, 46dc856 and 8448255), with held tests, precedences,
  set-asides, sessions and retry keys. All that they had shown was the same after the upgrade, and
  handovers, write-offs and estimates worked on it. The old versions then refused to start on it.
- 300 rounds of five races: a redrawing with a proposal and an estimate, rival precedences, a claim
  with two amendments, a handover with its receiver's removal, and the last two board members
  stepping down. Races also stopped at exactly 500 members and 1,000 tests.
- 39 odd account names. Each that could sign up could be appointed and handed a test, but for the
  two above.
- 30 odd `PATCH` bodies and content types, tests named `claim` and `result`, a tree of one node,
  paging through 101 investigations, logging out, and `HOSTS`.
- One retry key sent 30 times at once, by two people, with another body, and after a removal and a
  restart.
- The data file cut at 55 places, or with one bit flipped: the server kept every result or refused to
  start. Removing or replacing the file while in use made writes get 503. Copying an older one over
  it in place went unnoticed until the next start, which was refused.
- Filling a server with `STET_MEMORY=256M`. Results and a large report then got 503, and all 118
  accepted results were there after a restart.
- 10,000 explanations under 40 claims, 40 reports or 100 queue requests at once, an amendment that
  ends 999 precedences, and six 152 MB reports at once. All succeeded. slow/most_evidence.stet passes.
