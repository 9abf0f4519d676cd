// Runs the servers, the clients and the network on one simulated clock.
import ./activity { Activity }
import ./client { Client, Completion }
import ./cluster { Cluster, has_asset }
import ./faults { Trouble }
import ./layout { Layout }
import ./line { Cost }
import ./names { ServerId }
import ./network { Network }
import ./protocol { ClientId, Packet, Time, Timeout }
import ./server/server { Alarm, Asset, Input, Notice }
import ./workload { Workload }

pub data Setup {
  server_count: Size,
  seed: Int,
  cost: Cost? = none,
  timeout: Timeout? = none,

  // Whether lists' answers have their names. Nothing in a run depends on those, and they're many.
  has_listings: Bool = true,
}

// Something that happened, for the log.
pub type Event = completed(Completion) | notice(ServerId, Notice) | began(Trouble) | ended(Trouble)

type Task =
  | deliver(Packet)
  | wake_client(ClientId)
  | ring(ServerId, Alarm)
  | begin(Trouble)
  | end(Trouble)

// Tasks that are due together run in the order that they were scheduled.
data Scheduled { at: Time, order: Int, task: Task }

fn is_earlier(a: Scheduled, b: Scheduled) -> Bool { (a.at, a.order) < (b.at, b.order) }

pub type World {
  pub readonly now: Time = 0,
  pub readonly cluster: Cluster,
  clients: List<Client>,
  network: Network,
  agenda: Heap<Scheduled> = Heap(),
  tasks_scheduled: Int = 0,
  first_live_alarm: List<Int>,  // a server's alarms of a lower order were set before its last crash
  packets_in_flight: Int = 0,
  clients_at_work: Int,
  faults_left: Int = 0,
  events: List<Event> = [],
}
  // The network carries only messages that their senders stand by.
  claim every next in @agenda.items() {
    if next.task is :deliver(packet) { @cluster.may_deliver(packet) }
  }
  claim every method {
    every asset: Asset {
      if has_asset((old @cluster).servers, asset) { has_asset(@cluster.servers, asset) }
    }
  }

// Clients are numbered in the order of the workload's keys.
pub fn World.new(tree: Layout, workload: Workload, setup: Setup) -> World {
  cluster = Cluster.new(
    tree.deal(setup.server_count),
    tree.root(),
    tree.entries.size,
    setup.cost,
    setup.has_listings,
  )
  var clients = List<Client>()
  for _, jobs in workload.jobs {
    clients.push(Client.new(clients.size, tree.root(), jobs, setup.seed, setup.timeout))
  }

  clients_at_work = clients.count(client => not client.is_done())
  var world = World {
    cluster,
    clients,
    clients_at_work,
    network: Network.new(setup.seed),
    first_live_alarm: List.filled(setup.server_count, 0),
  }

  for fault in workload.faults {
    world.schedule(fault.at, :begin(fault.trouble))
    world.schedule(fault.at + fault.length, :end(fault.trouble))
    world.faults_left += 1
  }

  for id in 0..workload.jobs.size { world.schedule(0, :wake_client(id)) }
  world
}

// Returns each server's counts as they are now.
pub fn World.activities(self) -> List<Activity> {
  var activities = @cluster.servers.map(server => copy server.activity())
  for edit activity in activities { activity.fade_until(@now) }
  activities
}

pub fn World.run<E>(edit self, observe: fn(Time, Event) fails E) {
  // Once recovery ends, each folder and each name that there was is in exactly one store.
  claim if succeeds {
    every asset: Asset {
      if has_asset((old @cluster).servers, asset) { @cluster.keeps_once(asset) }
    }
  }

  while not @is_settled() {
    for event in @step() { observe(@now, event) }
  }
}

// Says whether the trace is over, and nothing is left half done.
pub fn World.is_settled(self) -> Bool {
  @packets_in_flight == 0 and @clients_at_work == 0 and @faults_left == 0 and @cluster.is_idle()
}

// Runs the next task, and returns what happened.
pub fn World.step(edit self) -> List<Event> {
  next = @agenda.pop(is_earlier) else panic("whoever is waiting has an alarm set")
  @now = next.at
  match take next.task {
    :deliver(packet) => @deliver(packet)
    :wake_client(id) => {
      @clients[id].wake(@now)
      @follow_client(id)
    }
    :ring(id, alarm) => if next.order >= @first_live_alarm[id] { @run_server(id, :alarm(alarm)) }
    :begin(trouble) => @begin_trouble(trouble)
    :end(trouble) => @end_trouble(trouble)
  }

  replace(edit @events, [])
}

fn World.begin_trouble(edit self, trouble: Trouble) {
  @network.begin(trouble)
  if trouble is :crash(server) { @first_live_alarm[server] = @tasks_scheduled }
  @events.push(:began(trouble))
}

fn World.end_trouble(edit self, trouble: Trouble) {
  @network.end(trouble)
  @faults_left -= 1
  @events.push(:ended(trouble))
  if trouble is :crash(id) { @run_server(id, :restart) }
}

fn World.deliver(edit self, take packet: Packet) {
  proved require @cluster.may_deliver(packet)

  @packets_in_flight -= 1
  match take packet {
    :request(to, request) => @run_server(to, :request(request))
    :peer(from, to, ticket, message) => @run_server(to, :message(from, ticket, message))
    :broadcast(broadcast) => for id in @cluster.listeners(broadcast) {
      if @network.reaches(broadcast, id) { @run_server(id, :broadcast(broadcast)) }
    }
    :reply(from, to, reply) => {
      @clients[to].receive(@now, from, reply)
      @follow_client(to)
    }
  }
}

// Has a server take one step, unless it's down, and carries out the effects.
fn World.run_server(edit self, id: ServerId, take input: Input) {
  proved require if input is :message(from, ticket, message) {
    @cluster.may_deliver(:peer(from, id, ticket, message))
  }

  if @network.is_down(id) { return }

  for effect in take @cluster.step(id, @now, input) {
    match take effect {
      :send(packet) => @send(packet)
      :set_alarm(at, alarm) => @schedule(at, :ring(id, alarm))
      :notify(notice) => @events.push(:notice(id, notice))
    }
  }
}

fn World.follow_client(edit self, id: ClientId) {
  for effect in take @clients[id].take_effects() {
    match take effect {
      :send(to, request) => @send(:request(to, request))
      :broadcast(request) => @send(:broadcast(:request(request)))
      :wake_at(at) => @schedule(at, :wake_client(id))
      :completed(completion) => {
        if @clients[id].is_done() { @clients_at_work -= 1 }
        @events.push(:completed(completion))
      }
    }
  }
}

fn World.send(edit self, packet: Packet) {
  proved require @cluster.may_deliver(packet)

  for at in @network.arrivals(@now, packet) {
    @packets_in_flight += 1
    @schedule(at, :deliver(packet))
  }
}

fn World.schedule(edit self, at: Time, take task: Task) {
  proved require if task is :deliver(packet) { @cluster.may_deliver(packet) }

  @agenda.push(Scheduled { at, order: @tasks_scheduled, task }, is_earlier)
  @tasks_scheduled += 1
}
