# Reviews

## 2027-01-08, at bc7f27a
One bug was found. The program wasn't changed.

### Bug: an account that's named by an email address can't be put on a team, or handed a test
**Input.** `POST /join` with `{"name":"bob@lab.example","password":"a long password"}` gets 200 and a
token. The account can log in, and open an investigation. Then:

| Request | Right answer | What the program did |
|-|-|-|
| ann, on her own board, sends `POST /team` with `{"name":"bob@lab.example","role":"engineer"}` | 200, and he's on the team | 400, `name: has no account`. His `GET` of her investigation is still 404 |
| He opens an investigation, appoints ann, draws a tree and proposes `soak`, which she claims. Either of them sends `POST /tests/soak/handover` with `{"to":"bob@lab.example"}` | 200, `held_by` him | 400 `not_on_team`, though `GET /investigations/:id` lists him on the team |
| He holds `soak`, and hands it to himself | 200, with no change | 400 `not_on_team` |

**Why.** NOTES.md says that the board appoints any account by its name, and that a test may be handed
to anyone on the team. README.md gives `not_on_team` only when nobody on the team has that name. A
work address is an ordinary name to sign up with, and nothing says not to use one. Both refusals say
something false, and no route renames or deletes the account. A restart doesn't help.

### For the owner to decide
Each of these was seen, and follows README.md or NOTES.md, but could hurt a user. The worst is first.
1. **A write-off can hit a holder that the board didn't mean.** bob hands `fire` to cyd, and then the
   board's write-off, "bob has gone", arrives. It gets 200, with `written_off_from` cyd. Her result
   then gets 409 `not_claimed`, the part counts as destroyed, and none of that can be undone. Should
   a write-off name the holder that it expects?
2. **A half-done teardown can't always pass to the next shift.** bob holds `section`, and the board
   proposes `swing`, which needs its part. Handing `section` over now gets 409 `withheld`, even from
   the board. The ticket lists no such refusal. This is the open question in NOTES.md.
3. **An amendment that changes nothing still erases a precedence.** `x` and `y` destroy the same
   part. The board gives `x` precedence, and bob claims it. `PATCH /tests/y` with `{}` then makes `x`
   `withheld`, and the ruling and its reason are gone. While bob holds `x`, it can't be handed over,
   and giving the precedence again gets 409 `no_deadlock`.
4. **A stranger can spoil anyone's retries.** eve appoints bob to an investigation of her own, and
   removes him. His retry of a claim elsewhere gets 409 `already_done`, without the test's name.
5. **Two accounts can look the same.** `bob` and `bоb` (with a Cyrillic о) can both sign up and sit
   on one team. Holders and evidence are shown by name alone.
6. **A small tree can be over the quota.** Take the AND of four ORs of ten causes each, and OR that
   with the first ten causes. It has 46 nodes and 10 explanations, and gets 400.
7. **An estimate can go without a trace.** Leaving out `likelihood` takes it away, and no route shows
   who did that, or why.

### Tried, with no bug found
- 25,200 random steps over 280 investigations, against a separate model with exact fractions. It
  covered each change to a tree, a test or an estimate, and compared the statuses, the queue, the
  shares, the explanations, the closed branches, the deadlocks and the evidence after every step.
- Misspelled, repeated, null and out-of-range fields, odd paths and pages, flawed trees, accented
  names in either case, and README.md's example as written.
- Each route of an investigation as an outsider, as a removed member and with no token.
- 200 races of a result, a handover, a write-off and a claim. Eight clients also worked through 1,000
  tests with retries while the server was killed five times, and no result was lost or doubled.
- A second server on the same data and a data file cut in half, which are both refused at startup,
  and a data folder behind a link.
- 10,000 explanations of 959 causes each, 9,990 findings with the longest notes, a chain of 500 gates,
  and 1,000 tests in one deadlock with 999 precedences. Each timed request took under half a second.
