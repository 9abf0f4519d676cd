// The bookkeeping of two-phase commit, by which servers make a change together or not at all.
//
// A server that wants a peer's help issues a ticket. The peer saves a promise under that ticket,
// and keeps it until it hears the verdict, which the issuer alone decides.
import ./names { ServerId }

pub data Ticket { issuer: ServerId, number: Int }

pub type Verdict = commit | abort

// The issuer's side. A ticket that's neither open nor committed is aborted.
pub type Ledger {
  pub readonly issued: Int = 0,
  open: Set<Int> = Set(),
  committed: Set<Int> = Set(),
}
  claim every number in @open { number < @issued and not @committed.has(number) }
  claim every number in @committed { number < @issued }

  // A verdict is final, so a peer hears the same one however late or often it asks.
  claim every method {
    @issued >= old @issued and every number: Int {
      if number < old @issued and (old self).verdict(number) is some(given) {
        @verdict(number) == given
      }
    }
  }

pub fn Ledger.new() -> Ledger { Ledger {} }

// Returns none while the ticket is undecided.
pub fn Ledger.verdict(self, number: Int) -> Verdict? {
  if @open.has(number) { none } else if @committed.has(number) { :commit } else { :abort }
}

pub fn Ledger.issue(edit self) -> Int {
  claim result == old @issued and @issued == result + 1 and @verdict(result) is none
  claim every other: Int {
    other == result or @verdict(other) == (old self).verdict(other)
  }

  number = @issued
  @issued += 1
  @open.add(number)
  number
}

pub fn Ledger.decide(edit self, number: Int, verdict: Verdict) {
  require @verdict(number) is none
  claim @verdict(number) == verdict
  claim every other: Int {
    other == number or @verdict(other) == (old self).verdict(other)
  }

  @open.swap_remove(number)
  if verdict is :commit { @committed.add(number) }
}

// After a crash, the work that the open tickets were for is forgotten.
pub fn Ledger.abort_open(edit self) {
  claim every number: Int { @verdict(number) == ((old self).verdict(number) else :abort) }

  @open.clear()
}

// The peer's side.
pub type Promises<T> {
  pub readonly pending: Map<Ticket, T> = Map(),
  pub readonly settled: Set<Ticket> = Set(),
}
  // A settled ticket never has a promise again, so none is carried out twice.
  claim every ticket in @settled { not @pending.has(ticket) }
  claim every method {
    every ticket in old @settled { @settled.has(ticket) }
  }

pub fn Promises.new<T>() -> Promises<T> { Promises<T> {} }

pub fn Promises.put(edit self, ticket: Ticket, take promise: T) {
  require not @settled.has(ticket)
  claim @pending.has(ticket) and identical(@pending[ticket], old promise)
  claim every other: Ticket {
    other == ticket or identical(@pending.get(other), (old @pending).get(other))
  }

  claim identical(@settled, old @settled)

  @pending[ticket] = promise
}

// Returns the promise that the verdict is about, if there's one still to keep or to drop.
pub fn Promises.settle(edit self, ticket: Ticket) -> T? {
  claim identical(result, (old @pending).get(ticket))
  claim every other: Ticket {
    other == ticket or identical(@pending.get(other), (old @pending).get(other))
  }

  claim every other: Ticket {
    @settled.has(other) == (other == ticket or (old @settled).has(other))
  }

  promise = @pending.swap_remove(ticket)
  @settled.add(ticket)
  promise
}
