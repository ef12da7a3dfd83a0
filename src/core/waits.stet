// Which jobs wait for which, by their positions, and the chains that those waits make.
import bitset { BitSet }

// For each job, this has the jobs that wait for it.
pub type Waits { waiters: List<BitSet> }

pub fn Waits.has(self, at: Size, other: Size) -> Bool {
  @waiters.get(other) is some(set) and set.has(at)
}

// For each job, `awaited` has the jobs that it waits for.
pub fn Waits.new(awaited: [BitSet]) -> Waits {
  claim every at: Size, other: Size {
    result.has(at, other) == (at < awaited.size and other < awaited.size and awaited[at].has(other))
  }

  Waits { waiters: List.filled_by(awaited.size, other => waiting_for(awaited, other)) }
}

fn waiting_for(awaited: [BitSet], other: Size) -> BitSet {
  claim every at: Int {
    result.has(at) == (0 <= at < awaited.size and awaited[at].has(other))
  }

  var waiters = BitSet()
  for at, set in awaited {
    if set.has(other) { waiters.add(at) }
  }

  waiters
}

spec data Steps { count: Int }

// Whether a chain of at most `steps` waits leads from the job at `at` to the one at `last`.
spec fn Waits.has_chain(self, at: Size, last: Size, steps: Int) -> Bool {
  decreases steps

  at == last
    or (steps > 0
      and any next in 0..@waiters.size { @has(at, next) and @has_chain(next, last, steps - 1) })
}

pub spec fn Waits.leads_to(self, at: Size, last: Size) -> Bool {
  any steps: Steps { @has_chain(at, last, steps.count) }
}

// Returns `last` and the jobs that wait for it, directly or through others.
pub fn Waits.chained_to(self, last: Size) -> BitSet {
  claim every at: Size { result.has(at) == @leads_to(at, last) }

  var found = BitSet.of([last]), pending: List<Size> = [last]
  while pending.pop() is some(next) {
    invariant found.has(last) and every at in pending { found.has(at) }
    invariant every at: Size {
      if found.has(at) { @leads_to(at, last) }
    }

    invariant every at: Size {
      if found.has(at) { pending.has(at) or @has_all_waiting_for(found, at) }
    }

    if found.has_all(@waiters[next]) { continue }
    var fresh = copy @waiters[next]
    fresh.remove_all(found)
    prove every at: Size {
      if fresh.has(at) { @leads_to(at, last) }
    } by {
      if fresh.has(at) { wait_extends_chain(self, at, next, last) }
    }

    found.add_all(fresh)
    pending.append(fresh.list())
  }

  prove every at: Size, steps: Steps {
    if @has_chain(at, last, steps.count) { found.has(at) }
  } by {
    chain_stays_inside(self, found, at, last, steps.count)
  }

  found
}

pub proof fn chain_starts_with_wait(waits: Waits, at: Size, last: Size) {
  require at != last, waits.leads_to(at, last)
  claim any next: Size { waits.has(at, next) }
}

pub proof fn same_waits_lead_alike(first: Waits, second: Waits) {
  require every at: Size, other: Size { first.has(at, other) == second.has(at, other) }
  claim every at: Size, last: Size { first.leads_to(at, last) == second.leads_to(at, last) }

  prove every at: Size, last: Size, steps: Steps {
    first.has_chain(at, last, steps.count) == second.has_chain(at, last, steps.count)
  } by {
    same_waits_have_same_chains(first, second, at, last, steps.count)
  }
}

proof fn same_waits_have_same_chains(
  first: Waits,
  second: Waits,
  at: Size,
  last: Size,
  steps: Int,
) {
  require every i: Size, other: Size { first.has(i, other) == second.has(i, other) }
  claim first.has_chain(at, last, steps) == second.has_chain(at, last, steps)
  decreases steps

  if steps > 0 {
    prove every next: Size {
      first.has_chain(next, last, steps - 1) == second.has_chain(next, last, steps - 1)
    } by {
      same_waits_have_same_chains(first, second, next, last, steps - 1)
    }
  }
}

proof fn wait_extends_chain(waits: Waits, at: Size, next: Size, last: Size) {
  require waits.has(at, next), waits.leads_to(next, last)
  claim waits.leads_to(at, last)

  prove every steps: Steps {
    if waits.has_chain(next, last, steps.count) { waits.leads_to(at, last) }
  } by {
    longer = Steps { count: max(steps.count, 0) + 1 }
    prove waits.has_chain(at, last, longer.count)
  }
}

spec fn Waits.has_all_waiting_for(self, found: BitSet, at: Size) -> Bool {
  every other: Size {
    if @has(other, at) { found.has(other) }
  }
}

proof fn chain_stays_inside(waits: Waits, found: BitSet, at: Size, last: Size, steps: Int) {
  require found.has(last), waits.has_chain(at, last, steps)
  require every i: Size {
    if found.has(i) { waits.has_all_waiting_for(found, i) }
  }

  claim found.has(at)
  decreases steps

  if at != last {
    prove every next in 0..waits.waiters.size {
      if waits.has_chain(next, last, steps - 1) { found.has(next) }
    } by {
      chain_stays_inside(waits, found, next, last, steps - 1)
    }
  }
}
