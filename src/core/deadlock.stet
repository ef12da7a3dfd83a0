// Finds the jobs that are withheld for each other, and lets the board choose among them.
part of queue

// A claimed job isn't stuck, since its holder will report or release it.
fn waits_among(jobs: [Job], blockers: [BitSet]) -> Waits {
  proved require blockers.size == jobs.size
  claim every at: Size, other: Size {
    result.has(at, other)
      == (jobs.get(at)?.progress == :unclaimed and other < jobs.size and blockers[at].has(other))
  }

  Waits(List.filled_by(jobs.size, at => {
    if jobs[at].progress is :unclaimed { blockers[at] } else { BitSet() }
  }))
}

// Whether the board has given up the job at `victim` for the one at `chosen`. That counts only
// while the victim is still stuck behind it.
spec fn is_given_up(jobs: [Job], unruled_waits: Waits, victim: Size, chosen: Size) -> Bool {
  jobs.get(victim) is some(loser)
    and jobs.get(chosen) is some(job)
    and loser.progress is :unclaimed
    and unruled_waits.leads_to(victim, chosen)
    and any precedence in job.precedences { precedence.over.has(loser.name) }
}

fn not_given_up(jobs: [Job], unruled_waits: Waits, victims: BitSet, chosen: Size) -> BitSet {
  require chosen < jobs.size
  claim every at: Size {
    result.has(at) == (victims.has(at) and not is_given_up(jobs, unruled_waits, at, chosen))
  }

  var kept = copy victims
  if jobs[chosen].precedences.is_empty() { return kept }

  stuck = unruled_waits.chained_to(chosen)
  for other, victim in jobs {
    invariant every at: Size {
      kept.has(at)
        == (victims.has(at) and (at >= other or not is_given_up(jobs, unruled_waits, at, chosen)))
    }

    is_stuck = victim.progress is :unclaimed and stuck.has(other)
    if is_stuck and jobs[chosen].has_precedence_over(victim.name) { kept.remove(other) }
  }

  kept
}

// A job's rivals are those that it waits for, and that wait for it in turn, directly or in a ring.
spec fn Queue.is_rival(self, at: Size, other: Size) -> Bool {
  @waits.has(at, other) and @waits.leads_to(other, at)
}

spec fn Queue.are_rivals(self, at: Size, names: Set<Name>) -> Bool {
  every name: Name {
    names.has(name) == any other, rival in @jobs { rival.name == name and @is_rival(at, other) }
  }
}

// Jobs are deadlocked if they're withheld for each other, directly or in a ring. For each job that
// is, this returns a number that it shares with the others in its deadlock.
pub fn Queue.deadlocks(self) -> List<Int?> {
  waits = graph.Graph.filled_by(@jobs.size, (edges, at) => {
    for other in @blockers[at].iter() {
      if @waits.has(at, other) { edges.add(other) }
    }
  })

  waits.cycles()
}

// Returns the job with precedence over those of its blockers that are deadlocked with it.
pub fn Queue.give_precedence(self, at: Size, take ruling: Ruling) -> Job {
  require at < @jobs.size
  claim succeeds == any other in 0..@jobs.size { @is_rival(at, other) }
  claim if succeeds {
    result.name == @jobs[at].name and result.plan == @jobs[at].plan
  }

  claim if succeeds { result.progress is :unclaimed }
  claim if succeeds {
    result.precedences.last() is some(given)
      and identical(result.precedences, @jobs[at].precedences + [given])
      and given.ruling == old ruling
      and @are_rivals(at, given.over)
  }

  // The board never gives up a test that could have gone first, or that an engineer holds.
  claim if succeeds {
    result.precedences.last() is some(given) and every name in given.over {
      any other, loser in @jobs {
        loser.name == name and loser.progress is :unclaimed and @status(other) is :withheld
      }
    }
  }

  over = @rivals(at)
  if over.is_empty() {
    fail error.conflict("That test isn't in a deadlock.", code: "no_deadlock")
  }

  prove every other in 0..@jobs.size {
    if @is_rival(at, other) {
      @jobs[other].progress is :unclaimed and @status(other) is :withheld
    }
  } by {
    if @is_rival(at, other) { chain_starts_with_wait(@waits, other, at) }
  }

  var job = @jobs[at]
  job.add_precedence(Precedence { over, ruling })
  job
}

fn Queue.rivals(self, at: Size) -> Set<Name> {
  require at < @jobs.size
  claim @are_rivals(at, result)

  // The library's search for cycles, which `deadlocks` uses, isn't proved.
  chained = @waits.chained_to(at)
  rivals = @blockers[at].list().filter(other => @waits.has(at, other) and chained.has(other))
  Set.of(rivals.map(other => @jobs[other].name))
}
