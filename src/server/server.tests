import ../layout
import ../protocol { Action }

const root = EntryId { birthplace: 0, serial: 0 }

fn lone_server(tree: Str) -> Server {
  entries = layout.parse(tree, 1)
  Server.new(0, 2, root, entries.deal(1)[0], entries.entries.size)
}

// Sends client 0's request, and returns the answer, if there is one.
fn Server.ask(edit self, number: Int, action: Action, folder: EntryId = root) -> Answer? {
  @serve(Request { client: 0, number, since: 10, folder, action })
  @take_effects()
    .filter_map(effect => {
      if effect is :send(:reply(_, _, reply)) { some(reply.answer) } else { none }
    })
    .first()
}

test "a created entry can be looked up and listed, and isn't replaced" {
  var server = lone_server("/a")
  expect server.ask(1, :look_up("b")) == :done(:missing)
  expect server.ask(2, :create("b", :folder)) == :done(:ok)
  expect server.ask(3, :look_up("b")) is some(:found(Link { kind: :folder, .. }))
  expect server.ask(4, :create("a", :folder)) == :done(:exists)
  expect server.ask(5, :list) == :listing([("a", :file), ("b", :folder)])
}

test "a repeated request gets the same answer, and an outdated one gets none" {
  var server = lone_server("")
  expect server.ask(2, :create("a", :file)) == :done(:ok)
  expect server.ask(2, :create("a", :file)) == :done(:ok)
  expect server.ask(1, :create("b", :file)) is none
  expect server.ask(3, :list) == :listing([("a", :file)])
}

test "a late repeat of a refused rename doesn't move an entry that was made since" {
  var server = lone_server("")
  expect server.ask(1, :rename("a", ["b"])) == :done(:missing)
  server.serve(Request {
    client: 1,
    number: 1,
    since: 20,
    folder: root,
    action: :create("a", :file),
  })

  _ = server.take_effects()
  expect server.ask(1, :rename("a", ["b"])) == :done(:missing) and server.is_idle()
}

const ticket = Ticket { issuer: 1, number: 0 }
const their_turn = Turn { is_rename: true, since: 20, client: 1 }
const newcomer = Link { id: EntryId { birthplace: 1, serial: 9 }, kind: :file }

fn Server.take_messages(edit self) -> List<Message> {
  @take_effects().filter_map(effect => {
    if effect is :send(:peer(_, _, _, message)) { some(message) } else { none }
  })
}

// Delivers a message from server 1 about its ticket, and returns the messages that follow from it.
fn Server.hear(edit self, take message: Message) -> List<Message> {
  @receive(1, ticket, message)
  @take_messages()
}

fn arrival(name: Name) -> Message {
  :hold(Hold { folder: root, name, purpose: :arrival(newcomer), turn: their_turn })
}

fn passage(name: Name) -> Message {
  :hold(Hold { folder: root, name, purpose: :passage, turn: their_turn })
}

fn first_answer(take message: Message) -> HoldAnswer? {
  var server = lone_server("/d/\n/f")
  if server.hear(message) is [:hold_answer(answer)] { answer } else { none }
}

test first_answer {
  passage("d") => :leads_to(EntryId { birthplace: 0, serial: 1 })
  passage("f") => :refused(:not_folder)
  passage("x") => :refused(:missing)
  arrival("f") => :refused(:exists)
  arrival("x") => :reserved
}

test "a reserved name is out of reach until the verdict, even across a crash" {
  var server = lone_server("")
  _ = server.hear(arrival("x"))
  server.restart()
  expect server.take_messages() == [:query]
  expect server.ask(1, each(Action.look_up("x"), :create("x", :file), :list)) is none

  verdict = each(Verdict.all)
  _ = server.hear(:verdict(verdict))
  expect server.ask(2, :look_up("x"))
    == if verdict is :commit { :found(newcomer) } else { :done(:missing) }

  for resource in [Resource.listing(root), :name(root, "x")] { server.ring(:call_next(resource)) }
  expect server.is_idle()
}

test "a hold that arrives after its verdict is ignored" {
  var server = lone_server("")
  _ = server.hear(:verdict(:abort))
  expect server.hear(arrival("x")).is_empty() and server.is_idle()
}

const visitor = EntryId { birthplace: 1, serial: 7 }

// A parcel with one empty folder.
fn parcel_with(operations: Int) -> Message {
  var activity = Activity.new()
  for _ in 0..operations { activity.count_operation(visitor) }
  :parcel(Parcel { folders: Map.of_pairs([(visitor, Folder {})]), activity })
}

test "a receiver counts what it has agreed to take from others" {
  var server = lone_server("")
  expect server.hear(:offer(8000)) == [:grant(4000)]
  expect server.hear(:offer(8000)) == [:grant(4000)]
  server.receive(2, Ticket { issuer: 2, number: 0 }, :offer(8000))
  expect server.take_messages() == [:grant(2000)]
  expect server.hear(:survey) == [:load(6000)]
}

test "a parcel has to fit its own allowance, and not a larger one for another export" {
  var server = lone_server("")
  server.receive(2, Ticket { issuer: 2, number: 0 }, :offer(8000))
  expect server.hear(:offer(8000)) == [:grant(4000), :grant(2000)]
  expect server.hear(parcel_with(3)).is_empty()
  expect server.hear(parcel_with(2)) == [:staged]
}

test "a receiver stages only a parcel that it agreed to, and serves it only after a commit" {
  var server = lone_server("")
  expect server.hear(parcel_with(1)).is_empty()
  _ = server.hear(:offer(8000))
  expect server.hear(parcel_with(5)).is_empty()
  expect server.hear(parcel_with(4)) == [:staged]
  expect server.ask(1, :list, visitor) is none
  hold = Hold { folder: visitor, name: "x", purpose: :passage, turn: their_turn }
  expect server.hear(:hold(hold)).is_empty()

  server.restart()
  _ = server.hear(:verdict(:commit))
  expect server.activity().total() == 4000
  expect server.ask(1, :list, visitor) == :listing([])
}

test "a server that an import makes busy reviews its load, even if no client comes" {
  var server = lone_server("")
  for message in [Message.offer(40_000), parcel_with(20)] { _ = server.hear(message) }
  expect server.step(0, :message(1, ticket, :verdict(:commit)))
    is [:set_alarm(200, :review_load), ..]
}

test "a server looks for a receiver only if its load is at least 10" {
  var server = lone_server("")
  operations = each(9, 10)
  for number in 0..operations { _ = server.ask(number, :list) }
  server.ring(:review_load)
  expect server.take_messages().has(:survey) == (operations == 10)
}

test "a name on another rename's path isn't renamed until the verdict" {
  var server = lone_server("/d/")
  _ = server.hear(passage("d"))
  expect server.ask(1, :rename("d", ["e"])) is none and server.disk.ledger.issued == 0

  _ = server.hear(:verdict(:commit))
  _ = server.ask(1, :rename("d", ["e"]))
  expect server.disk.ledger.issued == 1
}

const second_ticket = Ticket { issuer: 1, number: 1 }

test "a waiting list is answered before the next arrival is reserved" {
  var server = lone_server("")
  _ = server.hear(arrival("x"))
  expect server.ask(1, :list) is none and server.ask(1, :list) is none
  server.receive(1, second_ticket, arrival("y"))
  expect server.hear(:verdict(:commit)).is_empty()

  server.ring(:call_next(:listing(root)))
  expect server.take_effects() is [:send(:reply(_, _, reply)), :set_alarm(0, :call_next(_))]
    and reply.answer == :listing([("x", :file)])
  server.ring(:call_next(:listing(root)))
  expect server.take_messages() == [:hold_answer(:reserved)] and server.memory.queues.is_empty()
}

test "a passage gives way to an earlier rename of its name, and waits for a later one" {
  var server = lone_server("/d/")
  _ = server.ask(1, :rename("d", ["e"]))
  expect server.hear(passage("d")) == [:hold_answer(:busy)]

  turn = Turn { ..their_turn, since: 0 }
  expect server.hear(:hold(Hold { folder: root, name: "d", purpose: :passage, turn })) == [:queued]
  server.receive(0, Ticket { issuer: 0, number: 0 }, :hold_answer(:reserved))
  server.ring(:call_next(:name(root, "d")))
  expect server.take_messages() == [:verdict(:commit), :hold_answer(:refused(:missing))]
}

test "a hold on a reserved name waits for the verdict, and a later one can't pass it" {
  var server = lone_server("")
  _ = server.hear(arrival("x"))
  server.receive(1, second_ticket, arrival("x"))
  expect server.hear(:verdict(:abort)) == [:query]

  turn = Turn { ..their_turn, since: 30 }
  later = Hold { folder: root, name: "x", purpose: :arrival(newcomer), turn }
  server.receive(1, Ticket { issuer: 1, number: 2 }, :hold(later))
  expect server.take_messages().is_empty()

  server.ring(:call_next(:name(root, "x")))
  expect server.take_messages() == [:hold_answer(:reserved)]
  expect server.disk.promises.pending.keys() == [second_ticket]
}

const busy_folder = EntryId { birthplace: 0, serial: 1 }
const export_ticket = Ticket { issuer: 0, number: 0 }

// A server that has made server 1 an offer. It has a load of 5 in /d, and more at the root.
fn offering_server(tree: Str) -> Server {
  entries = layout.parse(tree, 2)
  var server = Server.new(0, 2, root, entries.deal(2)[0], entries.entries.size)
  for number in 0..20 {
    _ = server.ask(number, :list, if number < 5 { busy_folder } else { root })
  }

  server.ring(:review_load)
  server.receive(1, export_ticket, :load(0))
  expect server.time_out() == [:survey, :offer(20_000)]
  server
}

fn Server.time_out(edit self) -> List<Message> {
  @ring(:advance_export(export_ticket))
  @take_messages()
}

fn Server.grant(edit self, allowance: Load) -> List<Message> {
  @receive(1, export_ticket, :grant(allowance))
  @take_messages()
}

test "a freeze ends by itself if the receiver goes quiet" {
  var server = offering_server("/d/")
  expect server.grant(5000) is [:parcel(_)]
  expect server.ask(30, :create("f", :file), busy_folder) is none
  expect server.ask(31, :create("f", :file)) == :done(:ok)

  for _ in 0..9 { expect server.time_out() is [:parcel(_)] }
  expect server.time_out() == [:verdict(:abort)]
  expect server.ask(32, :create("f", :file), busy_folder) == :done(:ok)
}

test "after a freeze that it gives up, a server doesn't try again for a second" {
  var server = offering_server("/d/")
  for number in 30..60 { _ = server.ask(number, :list) }
  _ = server.grant(5000)
  for _ in 0..10 { _ = server.time_out() }

  now = each(999, 1000)
  _ = server.step(now, :alarm(:review_load))
  expect server.is_idle() == (now == 999)
}

test "an export waits for a rename that passes through the branch" {
  var server = offering_server("/d/e/")
  _ = server.hear(:hold(Hold {
    folder: busy_folder,
    name: "e",
    purpose: :passage,
    turn: their_turn,
  }))

  expect server.grant(5000).is_empty() and server.time_out().is_empty()

  _ = server.hear(:verdict(:commit))
  expect server.time_out() is [:parcel(_)]
}

fn passage_since(since: Time) -> Message {
  :hold(Hold {
    folder: busy_folder,
    name: "e",
    purpose: :passage,
    turn: Turn { ..their_turn, since },
  })
}

test "a freeze lets earlier renames go on, and nothing else" {
  var server = offering_server("/d/e/")
  _ = server.hear(passage_since(20))
  _ = server.step(30, :message(1, export_ticket, :grant(5000)))
  expect server.ask(30, each(Action.list, :create("x", :file)), busy_folder) is none

  server.receive(1, second_ticket, passage_since(30))
  server.receive(1, Ticket { issuer: 1, number: 2 }, passage_since(29))
  expect server.take_messages() is [:hold_answer(:busy), :hold_answer(:leads_to(_))]
}

test "an earlier rename waits while the folders are being sent, and then follows them" {
  var server = offering_server("/d/e/")
  _ = server.step(30, :message(1, export_ticket, :grant(5000)))
  expect server.hear(passage_since(29)) == [:queued]

  is_staged = each(true, false)
  if is_staged { server.receive(1, export_ticket, :staged) } else { server.abort_export() }
  expect server.take_effects() is [.., :set_alarm(30, :call_next(:export))]
  server.ring(:call_next(:export))
  answer: HoldAnswer = if is_staged {
    :moved(1)
  } else {
    :leads_to(EntryId { birthplace: 0, serial: 2 })
  }

  expect server.take_messages() == [:hold_answer(answer)]
}

test "an export is given up if a rename takes it over its allowance" {
  var server = offering_server("/d/")
  _ = server.hear(:hold(Hold {
    folder: busy_folder,
    name: "x",
    purpose: :arrival(newcomer),
    turn: their_turn,
  }))

  expect server.grant(5000).is_empty()

  _ = server.hear(:verdict(:commit))
  expect server.time_out() == [:verdict(:abort)]
}

test "an export that a rename takes over its allowance gives up only its lightest branch" {
  var server = offering_server("/d/\n/e/")
  _ = server.ask(30, :list, EntryId { birthplace: 0, serial: 2 })
  _ = server.hear(:hold(Hold {
    folder: busy_folder,
    name: "x",
    purpose: :arrival(newcomer),
    turn: their_turn,
  }))

  expect server.grant(6000).is_empty()

  _ = server.hear(:verdict(:commit))
  expect server.time_out() is [:parcel(parcel)] and parcel.folders.keys() == [busy_folder]
}

test "a folder that comes home during an export doesn't join a parcel that's been sent" {
  var server = offering_server("/d/\n/d/theirs/ on 1")
  theirs = EntryId { birthplace: 1, serial: 2 }
  sent = server.grant(5000)

  _ = server.hear(:offer(0))
  folders = Map.of_pairs([(theirs, Folder {})])
  _ = server.hear(:parcel(Parcel { folders, activity: Activity.new() }))
  _ = server.hear(:verdict(:commit))
  expect server.time_out() == sent

  server.receive(1, export_ticket, :staged)
  expect server.disk.store.folders.keys() == [root, theirs]
  expect server.ask(30, :list, busy_folder) == :moved(1)
}

test "neither a former owner nor one that has only staged the folder answers a broadcast" {
  var server = offering_server("/d/")
  _ = server.grant(5000)
  server.receive(1, export_ticket, :staged)
  _ = server.hear(:offer(40_000))
  expect server.hear(parcel_with(1)) == [:staged]

  folder = each(root, busy_folder, visitor)
  request = Request { client: 1, number: 1, since: 0, folder, action: :list }
  broadcast = each(Broadcast.request(request), :search(ticket, folder, 1))
  expect server.step(60, :broadcast(broadcast)).is_empty() == (folder != root)
}

test "a request is answered only after its work, which no copy of it repeats" {
  var server = lone_server("")
  server.memory = Memory.new(10)
  action = each(Action.list, :create("f", :file), :rename("x", ["y"]))
  expect server.ask(1, action) is none and server.ask(1, action) is none and not server.is_idle()
  expect server.step(9, :alarm(:finish_work)).is_empty()
  expect server.step(10, :alarm(:finish_work)) is [:notify(:worked(_)), .., :send(:reply(_, _, _))]

  if each(true, false) { server.restart() }
  expect server.ask(1, action) is not none and server.is_idle()
  expect server.ask(2, action) is none
}

// Client 1's request is the oldest, then client 2's, and so on.
fn list_by(client: Size, folder: EntryId) -> Request {
  Request { client, number: 1, since: client, folder, action: :list }
}

test "an export's commit sends its operations on, and drops the work in hand" {
  var server = offering_server("/d/")
  server.memory.line = Line.new(100)
  _ = server.grant(5000)
  for client, folder in [busy_folder, root, busy_folder] {
    _ = server.step(10, :request(list_by(client + 1, folder)))
  }

  effects = server.step(50, :message(1, export_ticket, :staged))
  backlog = Message.backlog([list_by(1, busy_folder), list_by(3, busy_folder)])
  expect effects.has(:send(:peer(0, 1, export_ticket, backlog)))
  expect effects.has(:set_alarm(150, :finish_work))
  expect server.step(110, :alarm(:finish_work)).is_empty()
  expect server.step(150, :alarm(:finish_work)).has(:notify(:worked(list_by(2, root))))
  expect server.is_idle()
}

test "a backlog joins the new owner's line once, whether before or after the verdict" {
  var server = lone_server("")
  server.memory = Memory.new(10)
  for message in [Message.offer(8000), parcel_with(1)] { _ = server.hear(message) }

  moved_again = EntryId { birthplace: 1, serial: 8 }
  backlog = Message.backlog([list_by(1, visitor), list_by(2, visitor), list_by(3, moved_again)])
  var messages: List<Message> = [:verdict(:commit), backlog, backlog]
  messages.swap(0, each(0..3))
  for message in messages { _ = server.hear(message) }
  for client in 1..=2 {
    expect server.step(10 * client, :alarm(:finish_work))[0]
      == :notify(:worked(list_by(client, visitor)))
    _ = server.hear(backlog)
  }

  expect server.is_idle() and server.memory.backlogs.is_empty()
}

test "a fading counts the line before anything else in its millisecond, and only once" {
  var server = lone_server("")
  server.memory = Memory.new(100)
  for client in 1..=2 { _ = server.step(100, :request(list_by(client, root))) }
  expect server.activity().total() == 0

  var inputs: List<Input> = [:alarm(:review_load), :alarm(:finish_work), :request(list_by(3, root))]
  inputs.swap(0, each(0..3))
  for input in inputs { _ = server.step(200, input) }
  expect server.activity().total() == 2000 + 1000  // Two waited, and one was carried out.
}

test "a frozen folder's operations are worked on, but add no load and get no answer" {
  var server = offering_server("/d/")
  server.memory.line = Line.new(100)
  _ = server.grant(5000)
  for client, folder in [busy_folder, busy_folder, root] {
    _ = server.step(150, :request(list_by(client + 1, folder)))
  }

  _ = server.step(200, :alarm(:review_load))
  expect server.step(250, :alarm(:finish_work)) is [:notify(:worked(_)), :set_alarm(350, _)]
  expect server.activity().of(busy_folder) == 4375 and server.activity().of(root) == 13_125 + 1000

  server.abort_export()
  expect server.step(260, :request(list_by(1, busy_folder))) is [.., :send(:reply(_, 1, _))]
}

const late_rename = Request {
  client: 0,
  number: 30,
  since: 0,
  folder: root,
  action: :rename("f", ["g"]),
  deadline: 10,
}

fn Server.hear_hold_answer(edit self, now: Time, answer: HoldAnswer) -> List<Effect> {
  @step(now, :message(0, Ticket { issuer: 0, number: 0 }, :hold_answer(answer)))
}

test "a rename commits only before its deadline" {
  var server = lone_server("/f")
  _ = server.step(0, :request(late_rename))
  now = each(9, 10)
  _ = server.hear_hold_answer(now, :reserved)
  expect server.disk.store.folders[root].links.has("f") == (now == 10) and server.is_idle()
}

test "an overdue rename lets go of its names, though its hold gets no answer" {
  var server = lone_server("/f")
  _ = server.step(0, :request(late_rename))
  _ = server.step(20, :alarm(:ask_for_hold(Ticket { issuer: 0, number: 0 })))
  expect server.is_idle()
}

test "an overdue rename's refusal doesn't replace the receipt of its client's next request" {
  var server = lone_server("/f")
  _ = server.step(0, :request(late_rename))
  _ = server.step(10, :request(late_rename))
  expect server.ask(31, :create("x", :file)) == :done(:ok)
  _ = server.hear_hold_answer(15, :refused(:exists))
  expect server.ask(31, :create("x", :file)) == :done(:ok)
}

test "an overdue rename is answered even while its folder is being sent" {
  var server = offering_server("/d/f")
  expect server.grant(5000) is [:parcel(_)]
  before = copy server.disk.store.folders
  expect server.step(10, :request(Request { ..late_rename, folder: busy_folder }))
    == [:send(:reply(0, 0, Reply { number: 30, answer: :done(:timed_out) }))]
  expect server.disk.store.folders == before
}

test "an overdue rename that comes with an export is worked on once" {
  var server = lone_server("")
  server.memory = Memory.new(10)
  for message in [Message.offer(8000), parcel_with(1), :verdict(:commit)] {
    _ = server.hear(message)
  }

  request = Request { ..late_rename, folder: visitor }
  _ = server.step(10, :message(1, ticket, :backlog([request])))
  expect server.step(20, :alarm(:finish_work))[0] == :notify(:worked(request))
  expect server.hear(:backlog([request])).is_empty() and server.is_idle()
}

test "a rename lets go of its old name as soon as its client is told that it timed out" {
  var server = lone_server("/f")
  for now in [0, 10] { _ = server.step(now, :request(late_rename)) }
  expect server.is_idle()
}

test "a stuck rename waits outside a freeze, and doesn't have to start again" {
  var server = offering_server("/d/e/")
  _ = server.hear(passage_since(20))
  _ = server.step(30, :message(1, export_ticket, :grant(5000)))
  hold = Hold {
    folder: busy_folder,
    name: "e",
    purpose: :passage,
    turn: their_turn,
    is_stuck: true,
  }

  server.receive(1, second_ticket, :hold(hold))
  expect server.hear(:verdict(:commit)) == [:queued]
  expect server.time_out() is [:parcel(_)]
}
