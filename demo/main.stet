// Three tenants share a store, first with one worker and then with four. Tenants and workers are
// tasks, and each tenant always has 16 requests open.
import mclock { Ceiling, Next, Problem, Profile, Queue, Rate }
import tasks
import unicode

const tenants: List<(Text, Profile)> = [
  ("desktop", Profile { floor: Rate.per_second(60) }),
  ("database", Profile { floor: Rate.per_second(10), share: 2 }),
  ("backup", Profile { ceiling: Ceiling { rate: Rate.per_second(50), burst: 4 }, share: 3 }),
]

const open_requests = 16
const time_per_request = 10ms
const run_time = 2s

// A push or a new profile may give a waiting worker something to serve.
const changed = tasks.Notify.new()
const finished = tasks.Notify.new()

// A request is only its number here.
type Store { queue: Queue<Text, Int> = Queue(), done: Map<Text, Int> = Map() }

shared port Disks = Store { join, push, pull, finish, done_for }

fn Store.join(edit self, tenant: Text, profile: Profile) fails Problem {
  @queue.set_client(tenant, profile, Clock.monotonic())
  changed.wake_all()
}

fn Store.push(edit self, tenant: Text, request: Int) fails Problem {
  @queue.push(tenant, request, Clock.monotonic())
  changed.wake_all()
}

fn Store.pull(edit self) -> Next<Text, Int> { @queue.pull(Clock.monotonic()) }

fn Store.finish(edit self, tenant: Text) {
  @done.increment(tenant)
  finished.wake_all()
}

fn Store.done_for(self, tenant: Text) -> Int { @done.get(tenant) else 0 }

// Serves requests until it's canceled.
fn work() {
  while not tasks.is_canceled() {
    match Disks.pull() {
      :serve(served) => if tasks.sleep(time_per_request) == :woke { Disks.finish(served.client) }
      :wait(delay) => _ = changed.wait(delay)
      :empty => _ = changed.wait()
    }
  }
}

// Sends requests until it's canceled.
fn send_requests(tenant: Text) {
  var sent = 0
  while finished.wait_until(() => sent < Disks.done_for(tenant) + open_requests) {
    Disks.push(tenant, sent)
    sent += 1
  }
}

// Returns how many requests each tenant got.
fn run(workers: Int) -> List<Int> {
  with Disks = Store {} {
    for (name, profile) in tenants { Disks.join(name, profile) }
    _ = tasks.within(
      run_time,
      () => tasks.all(
        () => tasks.map(tenants, ((name, _)) => send_requests(name)),
        () => tasks.map_index(workers, _ => work()),
      ),
    )

    tenants.map(((name, _)) => Disks.done_for(name))
  }
}

fn main() {
  var rows: List<List<Text>> = [["requests a second"] + tenants.map(((name, _)) => name)]
  for workers in [1, 4] {
    rates = run(workers).map(count => "{count / run_time.seconds()}")
    rows.push([workers.with_noun("worker", "workers")] + rates)
  }

  Console.print(unicode.format_table(rows, [:left, :right, :right, :right]).trim_end())
}
