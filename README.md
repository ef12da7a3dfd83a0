# Closing the Fault Tree

An HTTP service for investigating a spacecraft fault. A review board draws a fault tree and proposes
tests. Engineers claim the most useful test and report what they found. The service carries the
findings up the tree, reranks the queue, and withdraws the tests that no longer matter.

## Running it

    stet build
    tmp/main

It listens on 127.0.0.1:8080 and keeps its data in data/. `HOST`, `PORT` and `DATA` change those.
Set `HOSTS` to the names that it should answer to, if it's reached by one.

**It's meant for a trusted network.** Anyone who can reach it may sign up. The quotas let one account
store several GB, which is never freed, and a full store refuses everyone's results. Any account can
also open an investigation and appoint others to it, without their consent.

**Nothing checks that a name or an email address is its owner's.** It belongs to whoever signs up with
it first, so ask a colleague which account is theirs before you appoint it.

## An investigation

```sh
api() { curl -s -X "$1" "127.0.0.1:8080$2" -H "Authorization: Bearer $token" ${3:+--json "$3"}; echo; }
field() { sed -E "s/.*\"$1\":\"([^\"]*)\".*/\1/"; }

token=$(curl -s 127.0.0.1:8080/join --json '{"name":"ann","password":"a long password"}' | field token)
at=/investigations/$(api POST /investigations '{"title":"Antenna stuck"}' | field id)

api PUT $at/tree '{"nodes":[
  {"name":"stuck","title":"Antenna did not unfold","kind":"or","inputs":["hinge","release"]},
  {"name":"hinge","title":"Hinge seized"},
  {"name":"release","title":"Never released","kind":"and","inputs":["primary","backup"]},
  {"name":"primary","title":"Primary bolt failed"},
  {"name":"backup","title":"Backup bolt failed"}]}'

api POST $at/tests '{"tests":[
  {"name":"telemetry","title":"Read the firing current","cost":2,"causes":["primary"]},
  {"name":"fire","title":"Fire a spare bolt","cost":9,"causes":["backup"],"destroys":["bolt"]},
  {"name":"swing","title":"Swing the spare hinge","cost":6,"causes":["hinge"],"needs_intact":["spare"]},
  {"name":"section","title":"Cut the spare hinge open","cost":1,"causes":["hinge"],"destroys":["spare"]}]}'

api GET $at/queue         # telemetry, swing, fire. section is withheld for swing.
api POST $at/queue/claim  # hands out telemetry
api POST $at/tests/telemetry/result '{"findings":[{"cause":"primary","outcome":"excluded","note":"It fired."}]}'
api GET $at/tests/fire    # withdrawn, since the release needed both bolts to fail
api GET $at/report        # only the hinge survives
```

## Routes

`POST /join` and `POST /login` take a `name` and a `password`, and return a bearer `token`, which
`POST /logout` ends. `POST /investigations` opens one with you on its board, and
`GET /investigations` lists yours (pass its `next` as `?from=`). The rest are under
`/investigations/:id`:

| Route | Who | What it does |
|-|-|-|
| `GET` | team | The title and the team |
| `POST /team` | board | Gives the account `name` a `role`, `board` or `engineer` |
| `DELETE /team/:member_id` | board | Removes a member |
| `PUT /tree` | board | Draws or redraws the tree. A node may feed several gates |
| `GET /tree` | team | The tree as drawn, in the same order, and its `version` |
| `POST /estimates` | board | Says how likely some causes are, with a `reason`, all or none |
| `GET /estimates` | team | Each estimate's `cause`, `likelihood`, `reason`, `by` and `at`, by cause |
| `POST /tests` | board | Proposes tests, all or none |
| `PATCH /tests/:name` | board | Amends a test that's neither claimed nor done. Any real change ends its precedences, and those over it |
| `GET /tests`, `GET /tests/:name` | team | Every test's status, or one test in full |
| `GET /queue` | team | The ready tests, best first |
| `POST /queue/claim` | team | Claims the best test, or responds with 204 if none is ready |
| `POST /tests/:name/claim` | team | Claims that test |
| `DELETE /tests/:name/claim` | holder, board | Releases it, not yet run |
| `POST /tests/:name/handover` | holder, board | Passes it straight `to` the member of the team with that name |
| `POST /tests/:name/result` | holder | Reports each cause `confirmed`, `excluded` or `unclear` |
| `POST /tests/:name/write-off` | board | Ends a held test without its holder's result, with a `reason` |
| `POST /tests/:name/set-aside` | board | Stops its finding on a `cause` from counting, with a `reason` |
| `POST /tests/:name/precedence` | board | Chooses it over the tests in its deadlock, with a `reason` |
| `GET /report` | team | The board's report. `?offset=` and `?limit=` page its explanations, 200 at most |

An error is `{"error": code, "message": …}`. Send an `Idempotency-Key` header to retry a write safely.
Once someone is removed from any team, their retry of an earlier write, in any investigation, gets
409 `already_done` instead of the first reply. That write was saved, so don't send it again under a
new key. Read how things stand instead: `GET /tests` shows who holds each test, for example. A retry
also gets `already_done` if the first reply was too large to keep.

**When you redraw the tree, send the `version`** that came with your copy. It changes just when the
nodes do, if only in a title or their order. Any but the present one gets 409 `tree_changed`, ahead
of `cause_in_use`, and so does any before a tree is drawn. Fetch the tree again, and redo your edit.
Without a `version`, your copy replaces whatever is there, and can silently delete a cause
that a colleague has added since, with its estimate.

**A cause is open** while it's unresolved or disputed, and some path from it to the top meets no
excluded gate. **The queue** is ordered by `share` per unit of `cost` (Shares, below). Ties go by
`could_rule_out` per unit of `cost`, where that is the number of surviving explanations with one of
the test's open causes. **A test's status** is the first of these that applies:

| Status | Meaning |
|-|-|
| `done` | Its result is in |
| `withdrawn` | It bears on no open cause. It comes back if one reopens |
| `impossible` | A part that it needs or would destroy is gone |
| `withheld` | It would destroy a part that a needed test needs or would destroy. A test is needed if someone holds it, or if none of the rows above applies to it. A precedence lifts this for the rivals that it names, while their deadlock lasts |
| `claimed` | An engineer holds it |
| `waiting` | An engineer holds a test that destroys one of its parts |
| `ready` | It may be claimed |

A test can become `withdrawn` or `withheld` while it's held, so look again before you cut anything.
Its holder should then release it, but may still report it if the work is done. While a test is
held, whatever its status, its `withheld_for` names the needed tests that it would spoil. So that's
non-empty just when handing it to someone else would get 409 `withheld`. A test that nobody holds
names them only while it's `withheld`.

**At a change of shift,** a test's holder or the board hands it over with `{"to": "cyd"}`, and nobody
can claim it in between. The reply is the test in full, with the new holder as `held_by` and the time
of the handover as `held_since`. Naming the present holder changes nothing, and nor does a refusal:

| Refusal | When |
|-|-|
| 409 `not_claimed` | Nobody holds the test, or it's done |
| 403 `not_yours` | The sender is an engineer who doesn't hold it |
| 400 `not_on_team` | Nobody on the team has that name |
| 409 `withheld` | It would destroy a part that a needed test requires, as in the table above, even if its status is `withdrawn`. Its holder may still report or release it |

**If a test's holder has gone,** the board hands it to someone who can finish it, or releases it if
its parts are intact, or else writes it off. It's then `done`: the parts that it destroys are gone,
and each of its causes gets an `unclear` finding, with the reason as its note. Its `result` and its
`evidence` have the board member as `by`, and the last holder as `written_off_from`. A write-off
can't be undone.

**In a write-off, send the `holder`** whose test you mean, by name, in any case, even if they've left
the team. If someone else holds it, you get 409 `other_holder`, after any other refusal. Without a
`holder`, it ends the test whoever holds it, even someone who has just been handed it. Their result
is then refused, and its parts count as destroyed for good.

**The report** has a `conclusion` (`undecided`, `explained` or `unexplained`) and the surviving
`explanations`, which are the minimal sets of causes that could still have led to the fault. Each of
its `closed_branches` names the causes that it `rests_on`, and `evidence` has every finding on each
cause, with its test, author and time. It also lists the `open_causes` with their `tests_left`, the
`unestimated_causes` among those, the `moot_causes` that were never settled but no longer matter, and
any `deadlocks`.

**Quotas.** A tree has up to 1,000 nodes and 5,000 inputs, and multiplies out to at most 10,000
combinations of causes. Those are counted before the ones with a cause to spare are dropped, so a
tree with many shared causes can be refused though it has few explanations. The order of the nodes
can matter, so such a tree may fit in another order. An investigation has up to 500 members and 1,000
tests, which name up to 10,000 causes between them. A test needs up to 20 parts, and destroys up to
20. A member opens up to 100 investigations.

## Shares

The board may give any cause a `likelihood` from 0.000000001 to 1. A new one replaces the old, and a
`null` or missing one takes it away. A redrawn tree keeps the estimates of the names that are still
causes, and drops the rest. In the example above, before any test is claimed:

```sh
api POST $at/estimates '{"reason":"Life test data","estimates":[
  {"cause":"hinge","likelihood":0.01},
  {"cause":"primary","likelihood":0.05},
  {"cause":"backup","likelihood":0.05}]}'
```

A surviving explanation's **weight** is the product of the likelihoods of its unconfirmed causes,
disputed ones included. A cause with no estimate counts as 1, so that it isn't overlooked. Its
**share** is its weight over the total for all the surviving explanations, on every page. The report
has the largest share first.

| Explanation | Weight | Share | Once `primary` is confirmed |
|-|-|-|-|
| `hinge` | 0.01 | 0.8 | 0.01, so 1/6 |
| `primary` and `backup` | 0.05 × 0.05 = 0.0025 | 0.2 | 0.05, so 5/6 |

An open cause's `share` is the sum for the explanations that have it, and is shown with any
`likelihood` that it has. A test's is the sum for the explanations that its `could_rule_out` counts.
So `swing` (0.8 for a cost of 6) now comes before `telemetry` (0.2 for 2) and `fire` (0.2 for 9). With
no estimates, every explanation has the same share.

**Shares are a guide to what to test next, and treat causes as independent.** If one event could have
failed both bolts, they understate that explanation, so draw the event as a cause of its own. An
estimate is never evidence: it closes no branch, withdraws no test and hides no explanation.

Shares are right to one part in a billion, and figures that are closer than that may be swapped. One
that's below 1e-100 may be shown and ranked as 0.

## How sure it is

**Proved,** of the functions that the routes call, for every tree and every set of tests and findings:
- **The tree.** An accepted tree is the one that was drawn, and is shown just as it was drawn. Its
  explanations are exactly the minimal sets of causes that lead to the fault, and no route saves a
  tree with any others.
- **A redrawing** that names a `version` is saved only over a tree that has that version. That
  different trees have different versions is only tested, and rests on SHA-256.
- **Verdicts.** A finding stands until it's set aside. A cause is closed just when its standing
  findings include a clear one and don't conflict, and is disputed just when they do conflict. A gate
  is closed just when its inputs close it by AND or OR. An unclear result changes no verdict.
- **The truth isn't lost.** If the clear, unopposed findings are right, nothing that happened is
  excluded, and nothing that didn't is confirmed. Every true explanation survives, and no test of a
  cause that led to the fault is withdrawn before that cause is confirmed.
- **The report's** pages have each surviving explanation once, with its unconfirmed causes. It lists
  just the closed branches, the open causes and the moot ones, and `tests_left` has just the tests
  that aren't done or impossible. Its conclusion is the verdict on the fault.
- **Each closed branch** rests on at least one cause. Each of those has a standing finding that
  agrees with the branch and none against it, and together they're enough to close it.
- **The evidence** has each finding once, with its test, outcome, note, author, time, any holder that
  it was written off from, and any ruling that set it aside. A result records the findings that were
  sent, which have to be one for each of the test's causes. Setting one aside changes no other.
- **A write-off** takes effect only if the test is held, and if it names a `holder`, only if that
  account holds it. Finding the account by name is only tested. It gives each of the test's causes
  one unclear finding, with the reason that was sent as its note, and closes and reopens no branch.
- **A handover** changes only who holds the test, and since when. Naming the present holder changes
  nothing. Findings, verdicts, statuses and the queue all stay as they were. Once the sender and the
  name are accepted, it's refused only if nobody holds the test, or by the rule on parts, below.
  Finding the member by name is only tested.
- **A held test's `withheld_for`** names just the needed tests that it would spoil, other than those
  that a precedence gives up. Once the sender and the name are accepted, handing it to someone else
  gets `withheld` just when there is one.
- **Claiming,** by either route, saves only a test that nobody held.
- **Statuses.** Each test has the status in the table above, so one that isn't done is withdrawn just
  when it bears on no open cause. A test can be claimed just when it's ready.
- **The queue** has just the ready tests, with the right `could_rule_out`. With no estimates, the
  highest `could_rule_out` per unit of cost comes first, and ties go by open causes per unit of cost.
- **Estimates** have no part in a verdict, a status or the conclusion, nor in which explanations and
  tests are listed. With no estimates, shares don't affect any order. `unestimated_causes` has just
  the open causes with no estimate.
- **Each share** in the report and the queue counts just the surviving explanations that it should,
  each once. That the largest share, or share per unit of cost, comes first is only tested, and so
  is the arithmetic.
- **Parts.** Nobody is handed a test, by a claim or a handover, that requires a part that a reported
  or written-off test destroyed. Nor are they handed one that would destroy a part that a needed test
  requires. The one exception is a precedence over that test, while nobody holds it and the two would
  still be in a deadlock without the board's rulings.
- **Precedence** can be given just when the test is in a deadlock, and there's no other way to gain
  one. It covers exactly the tests in that deadlock that it's withheld for, and those are all
  unclaimed and withheld when it's given.
- **Privacy.** A route can open a stored title, tree, test or estimate only for a member of that
  investigation's team. The check for membership gives anyone else the same 404, whatever is stored.
  It's only tested that outsiders can't see who's on the team, the names of the tests, or which
  causes have estimates.

**Proved of every route, and checked again on every change:**
- Only the team changes a test. Only the board changes the team, the tree, a plan or an estimate.
- A plan changes only while its test is unclaimed, and a change to an estimate changes no test.
- A test keeps its precedence over another until one of their plans changes.
- A result is never removed or rewritten, though the board may set a finding aside.
- A held test has one holder, and only they report it. Only they or the board can hand it over, and
  only to someone on the team.
- Only the board writes a test off. That names its holder, and has no finding but unclear.
- A claim or a write-off is recorded under the name of whoever made it, and a handover under the new
  holder's.

**Where the proofs stop.** They take the store's word that a row is read back as it was saved. Given
that, the report and the queue are worked out from the stored tree and every stored test, and all
the stored estimates are read. They don't cover signing in, reading a request or writing JSON, nor
that a route passes those estimates on, or sends the answer that it worked out. Most say nothing of a
request that panics or runs out of time.

**Only checked on every change:** that a precedence ends when either test's plan changes, that only
a cause in the tree has an estimate, that the board keeps a member, and the quotas on members, tests
and investigations.

**Only tested:**
- That a valid drawing is accepted and a flawed one refused, and that the routes accept valid
  requests and save the change that was asked for, such as a handover's new holder and its time.
- That a refused request, or an amendment that changes nothing, leaves the investigation as it was.
- That a test bears only on causes in the tree, and that a redrawn tree keeps them.
- That a precedence frees its test from its rivals when it's given, so any deadlock can be ended.
- That each stored test is loaded just once, which the proofs about the report and the queue rely on.
- That tests are loaded in order of name, which settles the queue's last ties.
- That a weight is the product of the right likelihoods, and that the shares are accurate and add up
  to 1. They're compared with a slow model, and with exact arithmetic on up to 999 causes.
- That a redrawn tree keeps the estimates of its causes.
- The order of the report's branches and of explanations with equal shares, its list of `deadlocks`,
  and the rest of how a single test is shown.
- That no reply to an outsider depends on a finding, and that a removed member can't get an old reply
  by retrying. How long a reply takes isn't tested.
- That the largest investigations fit the server's limits on time and memory. The one with the most
  evidence isn't in the gate, so run it by hand, after `stet build`:
  `PROGRAM=$PWD/tmp/main PORT=8090 URL=http://127.0.0.1:8090 DATA=$(mktemp -d) stet run slow/most_evidence.stet`
- Simultaneous claims, results, releases, handovers, write-offs, estimates and redrawings, and
  recovery from crashes and disk faults.
