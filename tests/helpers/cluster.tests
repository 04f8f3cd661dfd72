// Several simulated servers, and clients that report to each what the others have given them.
// Servers and clients are numbered from 0.
import mclock { Count, Problem, Profile, Reason, Served, Tracker }
import ./rig { Rig }

pub const east = 0
pub const west = 1

// When a client reports to a server.
pub data Habit { with_requests: Bool = true, at_each_reply: Bool = false, every_ms: Int? = none }

pub const silent = Habit { with_requests: false }

pub data Tenant {
  profile: Profile,
  habit: Habit = Habit {},
  // Its requests have these costs by turns.
  costs: [Count; 2] = [1, 1],
  // The one server that it sends requests to, if it doesn't use them all.
  only_at: Int? = none,
}

fn Tenant.sends_to(self, server: Int) -> Bool { @only_at is none or @only_at == server }

// A request that was served, and when its client heard of that.
pub data Reply { client: Int, reason: Reason, cost: Count, time: MonotonicTime }

pub data Cluster {
  servers: List<Rig>,
  tenants: List<Tenant>,
  trackers: List<Tracker<Int>>,
  // How many requests each client keeps waiting at each server.
  depths: List<List<Int>>,
  // The replies since the latest run began.
  replies: List<Reply> = [],
  // How long it has run, for the clients that report on a timer.
  ms: Int = 0,
}

// Each tenant keeps `depth` requests waiting at each server that it uses.
pub fn Cluster.new(servers: Int, tenants: [Tenant], depth: Int = 0) -> Cluster {
  Cluster {
    servers: List.filled(servers, Rig.new(tenants.map(tenant => tenant.profile))),
    tenants,
    trackers: List.filled(tenants.size, Tracker<Int>.new()),
    depths: tenants.map(tenant => List.filled_by(servers, server => if tenant.sends_to(server) {
      depth
    } else {
      0
    })),
  }
}

pub fn Cluster.report(edit self, client: Int, server: Int) {
  @servers[server].report(client, @trackers[client].report_for(server))
}

pub fn Cluster.send(edit self, client: Int, server: Int) {
  if @tenants[client].habit.with_requests { @report(client, server) }
  edit rig = @servers[server]
  rig.send(client, 1, @tenants[client].costs[rig.sent[client] % 2])
}

// Sends `count` requests to each server that the client uses.
pub fn Cluster.send_backlog(edit self, client: Int, count: Int) {
  for server in 0..@servers.size {
    if not @tenants[client].sends_to(server) { continue }
    for _ in 0..count { @send(client, server) }
  }
}

pub fn Cluster.top_up(edit self, client: Int, server: Int) {
  while @servers[server].queue.waiting(client) is some(count) and count < @depths[client][server] {
    @send(client, server)
  }
}

// The reply reaches its client at once.
pub fn Cluster.pull(edit self, server: Int) {
  if @servers[server].pull() is some(served) { @reply(server, served) }
}

fn Cluster.reply(edit self, server: Int, served: Served<Int, Int>) {
  Served { client, reason, cost, .. } = served
  @replies.push(Reply { client, reason, cost, time: @servers[server].now })
  @trackers[client].record(server, reason, cost)
  if @tenants[client].habit.at_each_reply { @report(client, server) }
}

// Each server pulls once a millisecond, apart from those that are `stopped`.
pub fn Cluster.run(edit self, time: Duration, stopped: [Int] = []) {
  @run_with(time, (cluster, server) => if not stopped.has(server) { cluster.pull(server) })
}

// Once a millisecond at each server, the clients report and send as is their habit, and then `act`
// is called.
pub fn Cluster.run_with(edit self, time: Duration, act: fn(edit Cluster, Int) fails Problem) {
  @replies.clear()
  for _ in 0..time.ms() {
    for server in 0..@servers.size {
      for client in 0..@tenants.size {
        period = @tenants[client].habit.every_ms
        if period is some(ms) and @ms % ms == 0 { @report(client, server) }
        @top_up(client, server)
      }

      act(edit self, server)
      @servers[server].now += 1ms
    }

    @ms += 1
  }
}

// Each server works through its backlog, at a millisecond for each unit. It replies when it has
// finished a request, and pulls when it's free or a wait ends.
pub fn Cluster.work(edit self, time: Duration) {
  @replies.clear()
  var serving: List<Served<Int, Int>?> = @servers.map(_ => none)
  end = @servers[0].now + time
  while @servers.find_min_by(rig => rig.now) is some(server) and @servers[server].now < end {
    if serving[server].take() is some(served) { @reply(server, served) }
    edit rig = @servers[server]
    match rig.queue.pull(rig.now) {
      :serve(served) => {
        rig.now += served.cost * 1ms
        serving[server] = served
      }
      :wait(delay) => rig.now += delay
      :empty => panic("a backlog outlasts the run")
    }
  }
}

// How many units each client got in the latest run, from all servers.
pub fn Cluster.totals(self) -> List<Int> {
  var got = List.filled(@tenants.size, 0)
  for reply in @replies { got[reply.client] += reply.cost }
  got
}

// How many of a client's were by floor.
pub fn Cluster.by_floor(self, client: Int) -> Int {
  @replies
    .filter(reply => reply.client == client and reply.reason == :floor)
    .sum(reply => reply.cost)
}
