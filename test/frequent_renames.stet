// Runs the built server on a million customers, and renames a file with one more over it at least
// once a second. New customers have to get in while that goes on, and checks have to be answered.
import io
import net
import tasks
import ./server { paid_year }

const filed_customers = 1_000_000

fn is_allowed(socket: net.Socket, customer: Int) -> Bool {
  server.check(socket, customer, time_limit: 10s).starts_with("allow ")
}

fn keep_renaming(edit events: Text) {
  var customer = filed_customers
  while tasks.sleep(700ms) is :woke {
    events.add(paid_year(customer))
    customer += 1
    io.save("events.csv", events, durable: false) catch e {
      if not tasks.is_canceled() { panic("{e}") }
    }
  }
}

// This allows for a machine that's several times slower, and busy with the other scripts.
fn wait_for_new_customers(socket: net.Socket) {
  began = Clock.monotonic()
  for customer in [filed_customers, filed_customers + 5] {
    while not is_allowed(socket, customer) {
      if not is_allowed(socket, customer - 5) { panic("customer {customer - 5} was shut out") }
      if Clock.monotonic() - began > 45s { panic("customer {customer} didn't get in") }
      _ = tasks.sleep(50ms)
    }
  }
}

fn main() {
  var events: Text = server.header
  for customer in 0..filed_customers { events.add(paid_year(customer)) }
  io.save("events.csv", events, durable: false)
  running = server.start()
  socket = server.connect()
  tasks.cancel_when_with(edit events, () => wait_for_new_customers(socket), keep_renaming)
  server.stop(running, time_limit: 30s)
}
