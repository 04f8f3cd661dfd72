// Times a pull and a push, with every client busy. A third of them have a floor and a ceiling.
import mclock { Ceiling, Profile, Queue, Rate }

const rounds = 3_000_000

// The simulated server takes a microsecond for each request.
fn nanoseconds_per_request(clients: Int) -> Int {
  var queue = Queue<Int, Int>.new(), now = Clock.monotonic()
  even_split = 60_000_000 / clients
  for client in 0..clients {
    var profile = Profile { share: 1 + client % 7 }
    if client % 3 == 0 {
      profile.floor = Rate.per_minute(even_split / 2)
      profile.ceiling = Ceiling { rate: Rate.per_minute(even_split), burst: 2 }
    }

    queue.set_client(client, profile, now)
    for request in 0..2 { queue.push(client, request, now) }
  }

  start = Clock.monotonic()
  for _ in 0..rounds {
    now += 1us
    :serve(served) = queue.pull(now) else panic("a client without a ceiling is always waiting")
    queue.push(served.client, served.request, now)
  }

  (Clock.monotonic() - start).micros() * 1_000 / rounds
}

fn main() {
  for clients in [10, 1_000, 100_000, 1_000_000] {
    Console.print(
      "{clients.with_commas()} clients: {nanoseconds_per_request(clients)} ns a request"
    )
  }
}
