// Finds the jobs that are withheld for each other, and lets the board choose among them.
part of queue

spec fn Queue.waits_for(self, at: Size, other: Size) -> Bool {
  @jobs.get(at)?.progress == :unclaimed and @would_spoil(at, other)
}

spec data Steps { count: Int }

// Whether a chain of at most `steps` waits leads from the job at `at` to the one at `last`.
spec fn Queue.has_chain(self, at: Size, last: Size, steps: Int) -> Bool {
  decreases steps

  at == last
    or (steps > 0
      and any next in 0..@jobs.size { @waits_for(at, next) and @has_chain(next, last, steps - 1) })
}

spec fn Queue.leads_to(self, at: Size, last: Size) -> Bool {
  any steps: Steps { @has_chain(at, last, steps.count) }
}

// A job's rivals are those that it waits for, and that wait for it in turn, directly or in a ring.
spec fn Queue.is_rival(self, at: Size, other: Size) -> Bool {
  @waits_for(at, other) and @leads_to(other, at)
}

spec fn Queue.are_rivals(self, at: Size, names: Set<Name>) -> Bool {
  every name: Name {
    names.has(name) == any other, rival in @jobs { rival.name == name and @is_rival(at, other) }
  }
}

// Returns the positions of the jobs that this one waits for.
fn Queue.awaited_by(self, at: Size) -> BitSet {
  require at < @jobs.size
  claim every other: Size { result.has(other) == @waits_for(at, other) }

  // A claimed job isn't stuck, since its holder will report or release it.
  if @jobs[at].progress is :unclaimed { @blockers(at) } else { BitSet() }
}

// Jobs are deadlocked if they're withheld for each other, directly or in a ring. For each job that
// is, this returns a number that it shares with the others in its deadlock.
pub fn Queue.deadlocks(self) -> List<Int?> {
  waits = graph.Graph.filled_by(@jobs.size, (edges, at) => {
    for other in @awaited_by(at).iter() { edges.add(other) }
  })

  waits.cycles()
}

// Returns the job with precedence over those of its blockers that are deadlocked with it.
pub fn Queue.give_precedence(self, at: Size, take ruling: Ruling) -> Job {
  require at < @jobs.size
  claim succeeds == any other in 0..@jobs.size { @is_rival(at, other) }
  claim if succeeds {
    result.name == @jobs[at].name and result.plan == @jobs[at].plan
  }

  claim if succeeds { result.progress is :unclaimed }
  claim if succeeds {
    result.precedences.last() is some(given)
      and identical(result.precedences, @jobs[at].precedences + [given])
      and given.ruling == old ruling
      and @are_rivals(at, given.over)
  }

  // The board never gives up a test that could have gone first, or that an engineer holds.
  claim if succeeds {
    result.precedences.last() is some(given) and every name in given.over {
      any other, loser in @jobs {
        loser.name == name and loser.progress is :unclaimed and @status(other) is :withheld
      }
    }
  }

  over = @rivals(at)
  if over.is_empty() {
    fail error.conflict("That test isn't in a deadlock.", code: "no_deadlock")
  }

  var job = @jobs[at]
  job.add_precedence(Precedence { over, ruling })
  job
}

fn Queue.rivals(self, at: Size) -> Set<Name> {
  require at < @jobs.size
  claim @are_rivals(at, result)

  chained = @chained_to(at)
  rivals = @awaited_by(at).list().filter(other => chained.has(other))
  prove every other: Size { rivals.has(other) == @is_rival(at, other) }
  Set.of(rivals.map(other => @jobs[other].name))
}

// Returns `last` and the jobs that wait for it, directly or through others. The library's search
// for cycles, which `deadlocks` uses, isn't proved.
fn Queue.chained_to(self, last: Size) -> BitSet {
  require last < @jobs.size
  claim every at in 0..@jobs.size { result.has(at) == @leads_to(at, last) }

  awaited = List.filled_by(@jobs.size, at => @awaited_by(at))
  prove every at in 0..@jobs.size {
    every other: Size { awaited[at].has(other) == @waits_for(at, other) }
  }

  var found = BitSet.of([last]), pending: List<Size> = [last]
  prove @has_chain(last, last, Steps { count: 0 }.count)
  while pending.pop() is some(next) {
    invariant found.has(last) and every at in pending { at < @jobs.size and found.has(at) }
    invariant every at in 0..@jobs.size {
      if found.has(at) { @leads_to(at, last) }
    }

    invariant every at in 0..@jobs.size {
      if found.has(at) { pending.has(at) or @has_all_waiting_for(found, at) }
    }

    for other in 0..@jobs.size {
      invariant found.has(last)
        and found.has(next)
        and every at in pending { at < @jobs.size and found.has(at) }
      invariant every at in 0..@jobs.size {
        if found.has(at) { @leads_to(at, last) }
      }

      invariant every at in 0..@jobs.size {
        if found.has(at) {
          at == next or pending.has(at) or @has_all_waiting_for(found, at)
        }
      }

      invariant every at in 0..other {
        if @waits_for(at, next) { found.has(at) }
      }

      if awaited[other].has(next) and found.add(other) {
        proof wait_extends_chain(self, other, next, last)
        pending.push(other)
      }
    }
  }

  prove every at in 0..@jobs.size, steps: Steps {
    if @has_chain(at, last, steps.count) { found.has(at) }
  } by {
    chain_stays_inside(self, found, at, last, steps.count)
  }

  found
}

proof fn wait_extends_chain(queue: Queue, at: Size, next: Size, last: Size) {
  require queue.waits_for(at, next), queue.leads_to(next, last)
  claim queue.leads_to(at, last)

  prove every steps: Steps {
    if queue.has_chain(next, last, steps.count) { queue.leads_to(at, last) }
  } by {
    longer = Steps { count: max(steps.count, 0) + 1 }
    prove queue.has_chain(at, last, longer.count)
  }
}

spec fn Queue.has_all_waiting_for(self, found: BitSet, at: Size) -> Bool {
  every other in 0..@jobs.size {
    if @waits_for(other, at) { found.has(other) }
  }
}

proof fn chain_stays_inside(queue: Queue, found: BitSet, at: Size, last: Size, steps: Int) {
  require found.has(last), queue.has_chain(at, last, steps)
  require every i in 0..queue.jobs.size {
    if found.has(i) { queue.has_all_waiting_for(found, i) }
  }

  claim found.has(at)
  decreases steps

  if at != last {
    prove every next in 0..queue.jobs.size {
      if queue.has_chain(next, last, steps - 1) { found.has(next) }
    } by {
      chain_stays_inside(queue, found, next, last, steps - 1)
    }
  }
}
