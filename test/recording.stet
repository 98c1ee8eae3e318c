// Runs the built server with a journal. Several senders record a thousand payments while a large
// events file is replaced again and again, and then the server is killed and started again. Last, a
// thousand are recorded in a row, into a journal that already has a million.
import exec
import io
import net
import tasks
import ./server { check_owns_basic }

const senders = 8
const new_customers = 1000
const filed_customers = 200_000

fn events_file(customers: Size) -> Text {
  var file: Text = server.header
  for index in 0..customers { file.add(server.paid_year(new_customers + index)) }
  file
}

// The payments are for a past year, so that the verdict doesn't depend on today's date.
fn record_payment(socket: net.Socket, customer: Int) {
  paid_year = "date=2020-01-01 kind=payment edition=basic through=2020-12-31"
  request = "record {server.record_token} id=p customer={customer} {paid_year}"
  if server.send(socket, request) != "recorded customer={customer} id=p\n" {
    panic("customer {customer}'s payment wasn't recorded")
  }
}

fn record_payments(socket: net.Socket, sender: Int) {
  for customer in sender..new_customers by senders {
    record_payment(socket, customer)
    check_owns_basic(socket, customer)
    _ = tasks.sleep(20ms)  // This spreads the records over many reloads.
    record_payment(socket, customer)
  }
}

fn record_during_reloads() {
  events = events_file(filed_customers)
  io.save("events.csv", events)
  running = server.start(has_journal: true)
  tasks.cancel_when(
    () => tasks.each_index(senders, sender => record_payments(server.connect(), sender)),
    () => while tasks.sleep(700ms) is :woke {
      io.save("events.csv", events) catch e {
        if not tasks.is_canceled() { panic("{e}") }
      }

      _ = Exec.signal(running, :hup, group: false)
    },
  )

  socket = server.connect()
  for customer in 0..=new_customers { check_owns_basic(socket, customer) }
  if exec.wait_for_end(server.launch(has_journal: true)) is not :exited(2) {
    panic("a second server got the journal")
  }

  _ = exec.stop(running, :kill, 10s)
  restarted = server.start(has_journal: true)
  for customer in 0..=new_customers { check_owns_basic(socket, customer) }
  if io.read_text("journal.csv").count("\n") != 1 + new_customers { panic("a row is repeated") }
  server.stop(restarted)
}

fn record_into_large_journal() {
  io.save("journal.csv", events_file(1_000_000))
  running = server.start(has_journal: true)
  socket = server.connect()
  began = Clock.monotonic()
  for customer in 0..new_customers {
    record_payment(socket, customer)
    if Clock.monotonic() - began > 1m { panic("only {customer} records were made in a minute") }
  }

  _ = exec.stop(running, :kill, 10s)
}

fn main() {
  record_during_reloads()
  record_into_large_journal()
}
