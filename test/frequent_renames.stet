// Runs the built server on a million customers, and renames a file with one more over it at least
// once a second. New customers have to get in while that goes on, and checks have to be answered.
import exec
import io
import net
import settings
import tasks

const filed_customers = 1_000_000
const token = "0123456789abcdef"

// It's for a past year, so that the verdict doesn't depend on today's date.
fn paid_year(customer: Int) -> Text { "p,{customer},2020-01-01,payment,basic,2020-12-31,,\n" }

fn is_allowed(socket: net.Socket, customer: Int) -> Bool {
  _ = Udp.write(socket, "check {token} {customer} 1999-12-31")
  var reply = List<u8>()
  _ = tasks.limit_waits(10s, () => Udp.receive(socket, edit reply, 1024))
  if reply.is_empty() { panic("a check wasn't answered") }
  reply.starts_with("allow ")
}

fn keep_renaming(edit events: Text) {
  var customer = filed_customers
  while tasks.sleep(700ms) is :woke {
    events.add(paid_year(customer))
    customer += 1
    io.save("events.csv", events, durable: false) catch e {
      if not tasks.is_canceled() { panic("{e}") }
    }
  }
}

// This allows for a machine that's several times slower, and busy with the other scripts.
fn wait_for_new_customers(socket: net.Socket) {
  began = Clock.monotonic()
  for customer in [filed_customers, filed_customers + 5] {
    while not is_allowed(socket, customer) {
      if not is_allowed(socket, customer - 5) { panic("customer {customer - 5} was shut out") }
      if Clock.monotonic() - began > 45s { panic("customer {customer} didn't get in") }
      _ = tasks.sleep(50ms)
    }
  }
}

fn main() {
  program = Env.get("PROGRAM") else panic("PROGRAM isn't set")
  port = settings.port("PORT") else panic("PORT isn't set")
  var events = "id,customer,date,kind,edition,through,months,refunds\n"
  for customer in 0..filed_customers { events.add(paid_year(customer)) }
  io.save("events.csv", events, durable: false)
  command = exec.any_program(program, ["--listen", "127.0.0.1:{port}", "--events", "events.csv"])
  start = exec.Start {
    output: :pipe,
    error: :inherit,
    settings: [exec.EnvVar { name: "TOKEN", value: token }],
  }

  :started(server) = exec.start(command, start) else panic("the server didn't start")
  if Exec.stream(server, :output)?.next() is none { panic("the server didn't start") }

  :ok(socket) = Udp.connect("127.0.0.1", port) else panic("no socket")
  tasks.cancel_when_with(edit events, () => wait_for_new_customers(socket), keep_renaming)
  if exec.stop(server, :term, 30s) is not :exited(0) { panic("the server didn't stop cleanly") }
}
