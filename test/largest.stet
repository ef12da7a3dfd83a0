// The largest inputs allowed, and the steps that the scripts in test/ and slow/ share.
import exec
import json { Json }
import settings
import web

data Login is Json { name: Text, password: Text }
data Joined is Json { token: Text }
data Opened is Json { id: Text }
data Node is Json { name: Text, title: Text, kind: Text, inputs: List<Text> }

data Proposal is Json {
  name: Text,
  title: Text,
  cost: Int,
  causes: List<Text>,
  needs_intact: List<Text>,
  destroys: List<Text>,
}

data Estimate is Json { cause: Text, likelihood: F64 }
data Claimed is Json { name: Text, causes: List<Text>, held_by: Text }
data Finding is Json { cause: Text, outcome: Text, note: Text }

const title = "t".repeat(200)

// JSON takes six bytes for each of these.
pub const longest_note = "\u{1}".repeat(1_000)

pub fn name(kind: Str, number: Int) -> Text { "{kind}-{number.zero_pad(5)}".pad_start(64, 'x') }

fn names(kind: Str, first: Int, count: Size) -> List<Text> {
  List.filled_by(count, i => name(kind, first + i))
}

// It has 1,000 nodes and nearly 5,000 inputs. Causes 0 to 499 hang from a chain of AND gates, and
// are in every explanation. Causes 500 to 539 are under four OR gates, which make 10,000
// explanations.
fn largest_tree() -> Text {
  var nodes =
    names("cause", 0, 540).map(cause => Node { name: cause, title, kind: "cause", inputs: [] })
  for i in 0..455 {
    inputs = if i == 0 {
      names("cause", 0, 500)
    } else {
      names("cause", i, 8) + [name("and", i - 1)]
    }

    nodes.push(Node { name: name("and", i), title, kind: "and", inputs })
  }

  for i in 0..4 {
    nodes.push(Node {
      name: name("or", i),
      title,
      kind: "or",
      inputs: names("cause", 500 + i * 10, 10),
    })
  }

  nodes.push(Node {
    name: "top",
    title,
    kind: "and",
    inputs: names("or", 0, 4) + [name("and", 454)],
  })

  json.object().put("nodes", nodes).finish()
}

// With `shares_parts`, every test destroys the parts that all the others need.
fn most_tests(shares_parts: Bool) -> Text {
  tests = List.filled_by(1_000, i => Proposal {
    name: name("test", i),
    title,
    cost: 1_000_000_000_000 - i,
    causes: names("cause", i % 54 * 10, 10),
    needs_intact: names("jig", 0, 20),
    destroys: names("part", if shares_parts { 0 } else { i * 20 }, 20),
  })

  json.object().put("tests", tests).finish()
}

// Estimates the first `count` causes, with likelihoods that are tiny and have many digits.
pub fn estimate_all(api: web.Client, id: Str, count: Size) {
  estimates =
    List.filled_by(count, i => Estimate { cause: name("cause", i), likelihood: F64(i + 7) / 7e9 })
  body = json.object().put("reason", longest_note).put("estimates", estimates).finish()
  _ = call(api, "POST", "/investigations/{id}/estimates", body)
  for page in ["estimates", "queue", "report"] {
    _ = call(api, "GET", "/investigations/{id}/{page}")
  }
}

// Fails unless the server responds with a 2xx.
pub fn call(api: web.Client, method: Str, path: Url, body: Str = "") -> List<u8> {
  began = Clock.monotonic()
  content: web.Body = if body.is_empty() { :empty } else { :bytes("application/json", body.bytes) }
  reply = api.request(path, web.Request { method, body: content, max_body: 256 << 20 })
  Console.print("{Clock.monotonic() - began}: {method} {Str(path)}, {reply.body.size} bytes")
  reply.body
}

// Starts the server, and waits until it says that it's ready.
pub fn start() -> exec.Child {
  program = settings.program("PROGRAM") else panic("PROGRAM isn't set")
  options = exec.Start { output: :pipe, error: :inherit, overrides: exec.any_environment() }
  :started(server) = exec.start(program, options) else panic("the server didn't start")
  if Exec.stream(server, :output)?.next() is none { panic("the server didn't start") }
  server
}

// Returns a client for a new account.
pub fn join(account: Str = "ann") -> web.Client {
  url = settings.url("URL") else panic("URL isn't set")
  var api = web.Client { site: web.site(url) }
  login = Login { name: account, password: "a long password" }
  token = api.post_json<Joined>("/join", json.encode(login)).token
  api.auth = web.bearer_from_secret(copy token, url)
  api
}

pub fn open_largest(api: web.Client, shares_parts: Bool) -> Text {
  id = api.post_json<Opened>("/investigations", `{"title":"Antenna"}`).id
  _ = call(api, "PUT", "/investigations/{id}/tree", largest_tree())
  _ = call(api, "POST", "/investigations/{id}/tests", most_tests(shares_parts))
  for patch in [`{"cost":1}`, `{}`] {
    _ = call(api, "PATCH", "/investigations/{id}/tests/{name("test", 1)}", patch)
  }

  // A fetched copy has the tree's version.
  fetched = call(api, "GET", "/investigations/{id}/tree")
  _ = call(api, "PUT", "/investigations/{id}/tree", fetched.utf8() else panic("JSON is text"))
  for page in ["tests", "queue"] { _ = call(api, "GET", "/investigations/{id}/{page}") }
  id
}

// Its one test bears on the most causes that a tree can have.
pub fn open_widest(api: web.Client) -> Text {
  id = api.post_json<Opened>("/investigations", `{"title":"Antenna"}`).id
  causes = names("cause", 0, 999)
  nodes = causes.map(cause => Node { name: cause, title, kind: "cause", inputs: [] })
    + [Node { name: "top", title, kind: "or", inputs: causes }]
  tests: List<Proposal> = [
    Proposal { name: "wide", title, cost: 1, causes, needs_intact: [], destroys: [] },
  ]
  _ = call(api, "PUT", "/investigations/{id}/tree", json.object().put("nodes", nodes).finish())
  _ = call(api, "POST", "/investigations/{id}/tests", json.object().put("tests", tests).finish())
  estimate_all(api, id, 999)

  // A redrawing has to look at every estimate.
  _ = call(api, "PUT", "/investigations/{id}/tree", json.object().put("nodes", nodes).finish())
  id
}

// Claims the best test and reports it.
pub fn run_best(api: web.Client, id: Str, outcome: Str, note: Str) {
  job = json.decode<Claimed>(call(api, "POST", "/investigations/{id}/queue/claim"))
  findings = job.causes.map(cause => Finding { cause, outcome, note })
  body = json.object().put("findings", findings).finish()
  _ = call(api, "POST", "/investigations/{id}/tests/{job.name}/result", body)
}

// Claims the best test, hands it to Bo and back, and releases it. Bo has to have an account.
pub fn hand_over_best(api: web.Client, id: Str) {
  _ = call(api, "POST", "/investigations/{id}/team", `{"name":"bo","role":"engineer"}`)
  job = json.decode<Claimed>(call(api, "POST", "/investigations/{id}/queue/claim"))
  for to in ["bo", "ann"] {
    body = json.object().put("to", to).finish()
    reply = call(api, "POST", "/investigations/{id}/tests/{job.name}/handover", body)
    if json.decode<Claimed>(reply).held_by != to { panic("the test wasn't handed over") }
  }

  _ = call(api, "DELETE", "/investigations/{id}/tests/{job.name}/claim")
}

// Claims the best test and writes it off. Returns its name and its causes.
pub fn write_off_best(api: web.Client, id: Str) -> (Text, List<Text>) {
  job = json.decode<Claimed>(call(api, "POST", "/investigations/{id}/queue/claim"))
  body = json.object().put("reason", longest_note).put("holder", job.held_by).finish()
  _ = call(api, "POST", "/investigations/{id}/tests/{job.name}/write-off", body)
  (job.name, job.causes)
}
