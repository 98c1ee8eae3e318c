// Runs the built server with a journal. Several senders record a thousand payments while a large
// events file is replaced again and again, and then the server is killed and started again. Last, a
// thousand are recorded in a row, into a journal that already has a million.
import exec
import io
import net
import settings
import tasks

const senders = 8
const new_customers = 1000
const filed_customers = 200_000
const token = "0123456789abcdef"
const record_token = "fedcba9876543210"

fn events_file(customers: Size) -> Text {
  var file = "id,customer,date,kind,edition,through,months,refunds\n"
  for index in 0..customers {
    file.add("p,{new_customers + index},2020-01-01,payment,basic,2020-12-31,,\n")
  }

  file
}

fn start_server(port: net.Port) -> exec.Child {
  program = Env.get("PROGRAM") else panic("PROGRAM isn't set")
  command = exec.any_program(program, [
    "--listen",
    "127.0.0.1:{port}",
    "--events",
    "events.csv",
    "--journal",
    "journal.csv",
  ])
  start = exec.Start {
    output: :pipe,
    error: :inherit,
    settings: [
      exec.EnvVar { name: "TOKEN", value: token },
      exec.EnvVar { name: "RECORD_TOKEN", value: record_token },
    ],
  }

  :started(server) = exec.start(command, start) else panic("the server didn't start")
  _ = Exec.stream(server, :output)?.next()  // By now it's listening, or has exited.
  server
}

fn connect(port: net.Port) -> net.Socket {
  :ok(socket) = Udp.connect("127.0.0.1", port) else panic("no socket")
  socket
}

fn expect_reply(socket: net.Socket, request: Str, expected: Str) {
  _ = Udp.write(socket, request)
  var reply = List<u8>()
  _ = tasks.limit_waits(30s, () => Udp.receive(socket, edit reply, 1024))
  if reply.utf8_lossy() != "{expected}\n" { panic("the reply wasn't {expected}") }
}

fn check_owns_basic(socket: net.Socket, customer: Int) {
  expect_reply(
    socket,
    "check {token} {customer} 1999-12-31",
    "allow customer={customer} release=1999-12-31 edition=basic reason=paid_year expires=never",
  )
}

// The payments are for a past year, so that the verdict doesn't depend on today's date.
fn record_payment(socket: net.Socket, customer: Int) {
  paid_year = "date=2020-01-01 kind=payment edition=basic through=2020-12-31"
  request = "record {record_token} id=p customer={customer} {paid_year}"
  expect_reply(socket, request, "recorded customer={customer} id=p")
}

fn record_payments(socket: net.Socket, sender: Int) {
  for customer in sender..new_customers by senders {
    record_payment(socket, customer)
    check_owns_basic(socket, customer)
    _ = tasks.sleep(20ms)  // This spreads the records over many reloads.
    record_payment(socket, customer)
  }
}

fn record_during_reloads(port: net.Port) {
  events = events_file(filed_customers)
  io.save("events.csv", events)
  server = start_server(port)
  tasks.cancel_when(
    () => tasks.each_index(senders, sender => record_payments(connect(port), sender)),
    () => while tasks.sleep(700ms) is :woke {
      io.save("events.csv", events) catch e {
        if not tasks.is_canceled() { panic("{e}") }
      }

      _ = Exec.signal(server, :hup, group: false)
    },
  )

  socket = connect(port)
  for customer in 0..=new_customers { check_owns_basic(socket, customer) }
  if exec.wait_for_end(start_server(port)) is not :exited(2) {
    panic("a second server got the journal")
  }

  _ = exec.stop(server, :kill, 10s)
  restarted = start_server(port)
  for customer in 0..=new_customers { check_owns_basic(socket, customer) }
  if io.read_text("journal.csv").count("\n") != 1 + new_customers { panic("a row is repeated") }
  if exec.stop(restarted, :term, 10s) is not :exited(0) { panic("the server didn't stop cleanly") }
}

fn record_into_large_journal(port: net.Port) {
  io.save("journal.csv", events_file(1_000_000))
  server = start_server(port)
  socket = connect(port)
  began = Clock.monotonic()
  for customer in 0..new_customers {
    record_payment(socket, customer)
    if Clock.monotonic() - began > 1m { panic("only {customer} records were made in a minute") }
  }

  _ = exec.stop(server, :kill, 10s)
}

fn main() {
  port = settings.port("PORT") else panic("PORT isn't set")
  record_during_reloads(port)
  record_into_large_journal(port)
}
