// Asking for verdicts. A verdict is sent only once, so whoever has made a promise keeps asking.
//
// The queries slow down, to keep a long outage cheap, and a server can't tell when that has ended.
// So it also asks whenever a promise that the outage stranded is in somebody's way.
part of server

// A promise that has had no verdict for this long counts as stranded, from its next query on.
const stranded_after = 500

fn Server.query(edit self, ticket: Ticket, since: Time) {
  if not @disk.promises.pending.has(ticket) { return }
  if @now - since >= stranded_after { @memory.stranded[ticket] = @now }
  @tell(ticket.issuer, ticket, :query)
  @set_alarm(protocol.retry_delay(@now - since), :query(ticket, since))
}

// Asks about those that are stranded, unless an answer may be on its way.
fn Server.hurry(edit self, tickets: [Ticket]) {
  for ticket in tickets {
    asked = @memory.stranded.get(ticket) else continue
    if @now - asked < protocol.reply_timeout { continue }
    @memory.stranded[ticket] = @now
    @tell(ticket.issuer, ticket, :query)
  }
}

// One query is enough, since the resource isn't free until it's answered, and then the rest follow.
fn Server.hurry_holds(edit self, resource: Resource) {
  if @memory.stranded.is_empty() { return }

  for ticket, promise in @disk.promises.pending {
    if promise is :hold(hold) and resource.is_held_by(hold) and @memory.stranded.has(ticket) {
      return @hurry([ticket])
    }
  }
}

// Any stranded hold may be in an export's way. One query to each issuer is enough.
fn Server.hurry_issuers(edit self) {
  @hurry(Map.of(@memory.stranded.keys(), ticket => (ticket.issuer, ticket)).values())
}

// A prompt verdict on a stranded promise is a sign that an outage is over.
fn Server.stop_asking(edit self, ticket: Ticket) {
  asked = @memory.stranded.swap_remove(ticket) else return
  if @now - asked < protocol.reply_timeout { @hurry(@memory.stranded.keys()) }
}

// Whatever aborted a reservation may have ended the renames that wait for its name too. To find
// that out as each gets the name would take a round trip apiece.
fn Server.query_waiters(edit self, resource: Resource) {
  queue = @memory.queues.get(resource) else return
  tickets = queue.filter_map(waiter => if waiter is :hold(ticket, _) { some(ticket) } else { none })
  for ticket in tickets {
    if not @disk.promises.settled.has(ticket) { @tell(ticket.issuer, ticket, :query) }
  }
}
