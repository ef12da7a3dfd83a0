# Closing the Fault Tree

This is an HTTP service that helps a team find out why a spacecraft failed. A review board draws a
fault tree, which shows how possible causes could have combined to give the fault, and proposes tests
of those causes. Each engineer claims the most useful test, runs it and reports what they found. The
service carries the findings up the tree, reranks the remaining tests, and withdraws those that no
longer matter. It also holds back any test that would destroy a part that another still needs. At any
time, the board can read which explanations survive, and the evidence against the rest.

## Running it

    stet build
    tmp/main

It listens on 127.0.0.1:8080 and keeps its data in data/. `HOST`, `PORT` and `DATA` change those.
Set `HOSTS` to the names that it should answer to, if it's reached by one.

**It's meant for a trusted network.** Anyone who can reach it may sign up. The quotas let one account
store several GB, which is never freed, and a full store refuses everyone's results. Any account can
also open an investigation and appoint others to it, without their consent.

**Backups are up to whoever runs it.** A server whose data is missing starts empty, unless you set
`DATA_THERE=1`, which makes it refuse to start. `GET /healthz` stays 200 even while nothing can be
saved.

## A first investigation

Start the server with no data, and run these examples in order, in one other shell.

Ann signs up and opens an investigation, which puts her on its board. Bob signs up too, and she adds
him to the team as an engineer.

```sh
api() { curl -s -X "$2" "127.0.0.1:8080$3" -H "Authorization: Bearer $1" ${4:+--json} ${4:+"$4"}; echo; }
field() { sed -E "s/.*\"$1\":\"([^\"]*)\".*/\1/"; }

ann=$(curl -s 127.0.0.1:8080/join --json '{"name":"ann","password":"a long password"}' | field token)
bob=$(curl -s 127.0.0.1:8080/join --json '{"name":"bob","password":"another password"}' | field token)
at=/investigations/$(api $ann POST /investigations '{"title":"Antenna stuck"}' | field id)
api $ann POST $at/team '{"name":"bob","role":"engineer"}'
```

She draws the tree. The antenna stays folded if its hinge seized, or if both release bolts failed.

```sh
api $ann PUT $at/tree '{"nodes":[
  {"name":"stuck","title":"Antenna did not unfold","kind":"or","inputs":["hinge","release"]},
  {"name":"hinge","title":"Hinge seized"},
  {"name":"release","title":"Never released","kind":"and","inputs":["primary","backup"]},
  {"name":"primary","title":"Primary bolt failed"},
  {"name":"backup","title":"Backup bolt failed"}]}'
```

She proposes four tests. `section` is the cheapest, but it's withheld, because it would destroy the
spare hinge that `swing` needs.

```sh
api $ann POST $at/tests '{"tests":[
  {"name":"telemetry","title":"Read the firing current","cost":2,"causes":["primary"]},
  {"name":"fire","title":"Fire a spare bolt","cost":9,"causes":["backup"],"destroys":["bolt"]},
  {"name":"swing","title":"Swing the spare hinge","cost":6,"causes":["hinge"],"needs_intact":["spare"]},
  {"name":"section","title":"Cut the spare hinge open","cost":1,"causes":["hinge"],"destroys":["spare"]}]}'
api $bob GET $at/queue  # The order is telemetry, swing, fire.
```

She may also say how likely each cause is. These figures make the hinge four times as likely as the
two bolts together, so its test moves to the front.

```sh
api $ann POST $at/estimates '{"reason":"Life test data","estimates":[
  {"cause":"hinge","likelihood":0.01},
  {"cause":"primary","likelihood":0.05},
  {"cause":"backup","likelihood":0.05}]}'
api $bob GET $at/queue  # The order is now swing, telemetry, fire.
```

Bob claims the best test, and finds that the hinge moves freely. There's no longer a reason to cut it
open.

```sh
api $bob POST $at/queue/claim  # He gets swing.
api $bob POST $at/tests/swing/result '{"findings":[{"cause":"hinge","outcome":"excluded","note":"It swings."}]}'
api $bob GET $at/tests/section  # It's withdrawn.
```

He runs the other two, and Ann reads the report.

```sh
api $bob POST $at/queue/claim  # He gets telemetry.
api $bob POST $at/tests/telemetry/result '{"findings":[{"cause":"primary","outcome":"confirmed"}]}'
api $bob POST $at/queue/claim  # He gets fire.
api $bob POST $at/tests/fire/result '{"findings":[{"cause":"backup","outcome":"confirmed"}]}'
api $ann GET $at/report  # The fault is explained by primary and backup.
```

## How an investigation works

### The team
Only the team can see an investigation. The board chooses the team, draws the tree, proposes tests,
gives estimates and makes rulings. Anyone on the team may do an engineer's work.

**Nothing checks that a name or an email address is its owner's.** It belongs to whoever signs up with
it first, and two accounts' names can look the same, as when one has a Cyrillic letter. So ask a
colleague which account is theirs before you appoint it.

### The tree
Each node of the tree is a **cause**, which can be tested, or a **gate**, which joins its inputs by
AND or OR. The top node is the fault itself, and a node may feed several gates. An **explanation** is
a set of causes that would lead to the fault, with none to spare. It **survives** until one of its
causes is excluded.

**When you redraw the tree, send the `version`** that came with your copy. It changes just when the
nodes do, if only in a title or their order. Any but the present one gets 409 `tree_changed`, ahead
of `cause_in_use`, and so does any before a tree is drawn. Fetch the tree again, and redo your edit.
Without a `version`, your copy replaces whatever is there, and can silently delete a cause that a
colleague has added since, with its estimate.

A redrawn tree keeps every finding, by its cause's name. So a cause that a test bears on can't be
removed or become a gate, and trying gets 409 `cause_in_use`. To look at a tested cause more closely,
keep it, and put it beside the finer causes under a new gate.

### Findings and verdicts
A test's result has one **finding** for each cause that it bears on, which is `confirmed`, `excluded`
or `unclear`. A finding **stands** unless the board **sets it aside**, with a reason. It then stops
counting, but stays in the evidence. The standing findings give each cause its verdict:

| Verdict | When |
|-|-|
| `confirmed` | A finding confirms it, and none excludes it |
| `excluded` | A finding excludes it, and none confirms it |
| `disputed` | One finding confirms it, and another excludes it. Only a set-aside ends that |
| `unresolved` | It has no finding, or only unclear ones |

An OR gate is confirmed by any of its inputs, and excluded once all of them are. An AND gate is
excluded by any of its inputs, and confirmed once all of them are. A branch is **closed** while it's
confirmed or excluded. A cause is **open** while it's unresolved or disputed, and some path from it to
the top meets no excluded gate.

### Tests and their parts
A test's **plan** gives its title, its cost, the causes that it bears on, the parts that it
`needs_intact` and those that it `destroys`. It **requires** the parts in both lists. The board may
amend the plan of a test that's neither held nor done. A test's status is the first of these that
applies:

| Status | Meaning |
|-|-|
| `done` | Its result is in |
| `withdrawn` | It bears on no open cause. It comes back if one reopens |
| `impossible` | A part that it requires has been destroyed |
| `withheld` | It would destroy a part that another needed test requires, and has no precedence over it |
| `claimed` | Someone holds it |
| `waiting` | Someone holds a test that destroys a part that it requires |
| `ready` | It may be claimed |

A test is **needed** if someone holds it, or if it isn't done, withdrawn or impossible. A cause that's
in no explanation can still be open, as `b` is in `a` OR (`a` AND `b`). So its test can withhold one
that matters, until the board amends it.

Tests are in a **deadlock** when they're withheld for each other, directly or in a ring, as when two
would destroy the same part. None of them can go first, so the board may give one **precedence**, with
a reason. Its rivals in that deadlock then no longer hold it back, for as long as the deadlock would
have lasted. Any real change to a test's plan ends its precedences, and those over it.

### Holding a test
Whoever claims a test **holds** it, and only they can report it. They or the board may **release** it
instead, which says that it wasn't run and that its parts are intact.

A test can become `withdrawn` or `withheld` while it's held, so look again before you cut anything.
Its holder should then release it, but may still report it if the work is done. While a test is
held, whatever its status, its `withheld_for` names the needed tests that it would spoil. A test that
nobody holds names them only while it's `withheld`.

**At a change of shift,** a test's holder or the board hands it over with `{"to": "cyd"}`, and nobody
can claim it in between. The reply is the test in full, with the new holder as `held_by` and the time
of the handover as `held_since`. Naming the present holder changes nothing, and nor does a refusal:

| Refusal | When |
|-|-|
| 409 `not_claimed` | Nobody holds the test, or it's done |
| 403 `not_yours` | The sender is an engineer who doesn't hold it |
| 400 `not_on_team` | Nobody on the team has that name |
| 409 `withheld` | Its `withheld_for` isn't empty, even if its status is `withdrawn`. Its holder may still report or release it |

**If a test's holder has gone,** the board hands it to someone who can finish it, or releases it if
its parts are intact. Neither of those takes a `holder`, so each acts on whoever holds the test at
that moment.

Otherwise the board **writes it off**, which can't be undone. It's then `done`: the parts that it
destroys are gone, and each of its causes gets an `unclear` finding, with the reason as its note. Its
`result` and its `evidence` have the board member as `by`, and the last holder as `written_off_from`.

**In a write-off, send the `holder`** whose test you mean, by name, in any case, even if they've left
the team. If someone else holds it, you get 409 `other_holder`, after any other refusal. Without a
`holder`, it ends the test whoever holds it, even someone who has just been handed it. Their result
is then refused, and its parts count as destroyed for good.

### Estimates, shares and the queue
The board may give any cause a `likelihood` from 0.000000001 to 1. A new one replaces the old, and a
`null` or missing one takes it away. A redrawn tree keeps the estimates of the names that are still
causes, and drops the rest.

A surviving explanation's **weight** is the product of the likelihoods of its unconfirmed causes,
disputed ones included. A cause with no estimate counts as 1, so that it isn't overlooked. Its
**share** is its weight over the total for all the surviving explanations, so with no estimates they
all have the same share. Before any test is run, Ann's estimates give these:

| Explanation | Weight | Share | If `primary` were confirmed |
|-|-|-|-|
| `hinge` | 0.01 | 0.8 | 0.01, so 1/6 |
| `primary` and `backup` | 0.05 × 0.05 = 0.0025 | 0.2 | 0.05, so 5/6 |

A test's `could_rule_out` counts the surviving explanations that have one of its open causes, and its
`share` is the sum of theirs. **The queue** has the ready tests in order of `share` per unit of `cost`.
That's why `swing` (0.8 for a cost of 6) came before `telemetry` (0.2 for 2) and `fire` (0.2 for 9).
Ties go by `could_rule_out` per unit of cost, then by open causes per unit of cost, and then by name.

**Shares are a guide to what to test next, and treat causes as independent.** If one event could have
failed both bolts, they understate that explanation, so draw the event as a cause of its own. An
estimate is never evidence: it closes no branch, withdraws no test and hides no explanation.

Shares are right to one part in a billion, and figures that are closer than that may be swapped. One
that's below 1e-100 may be shown and ranked as 0.

### The report
| Field | What it has |
|-|-|
| `conclusion` | `explained` if the fault is confirmed, `unexplained` if it's excluded, and otherwise `undecided` |
| `explanations` | A page of those that survive, with the largest `share` first. Ties go to the one with the fewest unconfirmed causes. `explanation_count` counts every page |
| `closed_branches` | Each with its verdict, and the causes that it `rests_on` |
| `open_causes` | Each with its `tests_left`, any `likelihood`, and the total `share` of the explanations that have it |
| `unestimated_causes` | The open causes that have no estimate |
| `moot_causes` | The causes that were never settled, but no longer matter |
| `deadlocks` | The tests in each deadlock |
| `evidence` | Every finding on each cause, with its test, author and time |

## Routes

`POST /join` and `POST /login` take a `name` and a `password`, and return a bearer `token`, which
`POST /logout` ends. `POST /investigations` opens one with you on its board. `GET /investigations`
lists yours, up to `?limit=` at a time. Pass its `next` as `?from=` for the next page. A damaged
`?from=` starts the list again. The other routes are under `/investigations/:id`:

| Route | Who | What it does |
|-|-|-|
| `GET` | team | Shows the title and the team |
| `POST /team` | board | Gives the account `name` a `role`, `board` or `engineer` |
| `DELETE /team/:member_id` | board | Removes a member |
| `PUT /tree` | board | Draws or redraws the tree |
| `GET /tree` | team | Shows the tree as drawn, in the same order, and its `version` |
| `POST /estimates` | board | Says how likely some causes are, with a `reason`, all or none |
| `GET /estimates` | team | Lists each estimate's `cause`, `likelihood`, `reason`, `by` and `at`, by cause |
| `POST /tests` | board | Proposes tests, all or none |
| `PATCH /tests/:name` | board | Amends a test's plan |
| `GET /tests`, `GET /tests/:name` | team | Shows every test's status, or one test in full |
| `GET /queue` | team | Lists the ready tests, best first |
| `POST /queue/claim` | team | Claims the best test, or responds with 204 if none is ready |
| `POST /tests/:name/claim` | team | Claims that test |
| `DELETE /tests/:name/claim` | holder, board | Releases it |
| `POST /tests/:name/handover` | holder, board | Passes it straight `to` the member of the team with that name |
| `POST /tests/:name/result` | holder | Reports its `findings` |
| `POST /tests/:name/write-off` | board | Ends a held test without its holder's result, with a `reason` |
| `POST /tests/:name/set-aside` | board | Stops its finding on a `cause` from counting, with a `reason` |
| `POST /tests/:name/precedence` | board | Chooses it over the tests in its deadlock, with a `reason` |
| `GET /report` | team | Shows the report. `?offset=` and `?limit=` page its explanations |

An error is `{"error": code, "message": …}`.

### Retries
Send an `Idempotency-Key` header to retry a write safely. A retry gets the first reply, marked by the
header `x-already-done`. So a retried claim may name a holder who has since handed the test on.

Once someone is removed from any team, their retry of an earlier write, in any investigation, gets
409 `already_done` instead. So does any retry whose first reply was too large to keep. That write was
saved, so don't send it again under a new key. Read how things stand instead: `GET /tests` shows who
holds each test, for example.

### Quotas
A tree has up to 1,000 nodes and 5,000 inputs, and multiplies out to at most 10,000 combinations of
causes. Those are counted before the ones with a cause to spare are dropped, so a tree with many
shared causes can be refused though it has few explanations. The order of the nodes can matter, so
such a tree may fit in another order.

An investigation has up to 500 members and 1,000 tests, which name up to 10,000 causes between them.
A test needs up to 20 parts, destroys up to 20, and costs from 1 to 1,000,000,000,000. A note or a
reason has up to 1,000 bytes. A member opens up to 100 investigations, and a page has 1 to 200 items.

## How sure it is

A rule that's proved holds for every input, and one that's only tested held for the inputs that were
tried. `stet prove --thorough` checks the proofs, and `stet test --thorough --scripts` runs the tests.

### What's proved
These are proved of the functions that the routes call, for every tree and every set of tests and
findings.
- **An accepted tree** is the one that was drawn, and is shown just as it was drawn. Its
  explanations are exactly the minimal sets of causes that lead to the fault, and no route saves a
  tree with any others.
- **A redrawing** that names a `version` is saved only over a tree that has that version. That
  different trees have different versions is only tested, and rests on SHA-256.
- **The verdict** on each cause and gate is the one that "Findings and verdicts" describes. An unclear
  result changes no verdict.
- **The truth isn't lost.** If the clear, unopposed findings are right, nothing that happened is
  excluded, and nothing that didn't is confirmed. Every true explanation survives, and no test of a
  cause that led to the fault is withdrawn before that cause is confirmed.
- **The report's** pages have each surviving explanation once, with its unconfirmed causes. It lists
  just the closed branches, the open causes and the moot ones, and `tests_left` has just the tests
  that aren't done or impossible. Its conclusion is the verdict on the fault.
- **Each closed branch** rests on at least one cause. Each of those has a standing finding that
  agrees with the branch and none against it, and together they're enough to close it.
- **The evidence** has each finding once, with its test, outcome, note, author, time, any holder that
  it was written off from, and any ruling that set it aside. A result records the findings that were
  sent, which have to be one for each of the test's causes. Setting one aside changes no other.
- **A write-off** takes effect only if the test is held, and if it names a `holder`, only if that
  account holds it. Finding the account by name is only tested. It gives each of the test's causes
  one unclear finding, with the reason that was sent as its note, and closes and reopens no branch.
- **A handover** changes only who holds the test, and since when. Naming the present holder changes
  nothing. Findings, verdicts, statuses and the queue all stay as they were. Once the sender and the
  name are accepted, it's refused only if nobody holds the test, or by the rule on parts, below.
  Finding the member by name is only tested.
- **A held test's `withheld_for`** names just the needed tests that it would spoil, other than those
  that a precedence gives up. Once the sender and the name are accepted, handing it to someone else
  gets `withheld` just when there is one.
- **Claiming,** by either route, saves only a test that nobody held.
- **Each test's status** is the one in the table above, so one that isn't done is withdrawn just
  when it bears on no open cause. A test can be claimed just when it's ready.
- **The queue** has just the ready tests, with the right `could_rule_out`. With no estimates, the
  highest `could_rule_out` per unit of cost comes first, and ties go by open causes per unit of cost.
- **Estimates** have no part in a verdict, a status or the conclusion, nor in which explanations and
  tests are listed. With no estimates, shares don't affect any order. `unestimated_causes` has just
  the open causes with no estimate.
- **Each share** in the report and the queue counts just the surviving explanations that it should,
  each once. That the largest share, or share per unit of cost, comes first is only tested, and so
  is the arithmetic.
- **Parts are protected.** Nobody is handed a test, by a claim or a handover, that requires a part that a reported
  or written-off test destroyed. Nor are they handed one that would destroy a part that a needed test
  requires. The one exception is a precedence over that test, while nobody holds it and the two would
  still be in a deadlock without the board's rulings.
- **Precedence** can be given just when the test is in a deadlock, and there's no other way to gain
  one. It covers exactly the tests in that deadlock that it's withheld for, and those are all
  unclaimed and withheld when it's given.
- **An investigation is private.** A route can open a stored title, tree, test or estimate only for a member of that
  investigation's team. The check for membership gives anyone else the same 404, whatever is stored.
  It's only tested that outsiders can't see who's on the team, the names of the tests, or which
  causes have estimates.

These are proved of every route, and checked again on every change.
- Only the team changes a test. Only the board changes the team, the tree, a plan or an estimate.
- A plan changes only while its test is unclaimed, and a change to an estimate changes no test.
- A test keeps its precedence over another until one of their plans changes.
- A result is never removed or rewritten, though the board may set a finding aside.
- A held test has one holder, and only they report it. Only they or the board can hand it over, and
  only to someone on the team.
- Only the board writes a test off. That names its holder, and has no finding but unclear.
- A claim or a write-off is recorded under the name of whoever made it, and a handover under the new
  holder's.

### Where the proofs stop
The proofs take the store's word that a row is read back as it was saved. Given that, the report and
the queue are worked out from the stored tree and every stored test, and all the stored estimates are
read. The proofs don't cover signing in, reading a request or writing JSON, nor that a route passes
those estimates on, or sends the answer that it worked out. Most say nothing of a request that panics
or runs out of time.

### What's only checked on every change
The server refuses any change that breaks one of these rules, but nothing proves that no route tries.
- A precedence ends when either test's plan changes.
- Only a cause in the tree has an estimate.
- The board keeps a member, and the quotas on members, tests and investigations are kept.

### What's only tested
- A valid drawing is accepted, and a flawed one is refused. The routes accept valid requests, and save
  the change that was asked for, such as a handover's new holder and its time.
- A refused request, or an amendment that changes nothing, leaves the investigation as it was.
- A test bears only on causes in the tree, and a redrawn tree keeps those causes and their estimates.
- A precedence frees its test from its rivals when it's given, so any deadlock can be ended.
- Each stored test is loaded just once, which the proofs about the report and the queue rely on. They
  are loaded in order of name, which settles the queue's last ties.
- A weight is the product of the right likelihoods, and the shares are accurate and add up to 1.
  They're compared with a slow model, and with exact arithmetic on up to 999 causes.
- The report has its branches, and its explanations with equal shares, in the right order, and lists
  the right `deadlocks`. The rest of a single test is shown correctly.
- Signing up, logging in and out, paging through investigations and retrying work as described.
- No reply to an outsider depends on a finding, and a removed member can't get an old reply by
  retrying. How long a reply takes isn't tested.
- Claims, results, releases, handovers, write-offs, estimates and redrawings can be sent at the same
  time, and the server recovers from crashes and disk faults.
- The largest investigations fit the server's limits on time and memory. The one with the most
  evidence takes about five minutes, and isn't in the gate. Run it by hand, after `stet build`:

      PROGRAM=$PWD/tmp/main PORT=8090 URL=http://127.0.0.1:8090 DATA=$(mktemp -d) stet run slow/most_evidence.stet
