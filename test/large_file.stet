// Runs the built server over real sockets, on a file far larger than a solo developer's: 20,000
// customers with a year of monthly payments each, and one with a century of eventful months.
import exec
import io
import net
import settings
import tasks
import time

const customers = 20_000
const token = "0123456789abcdef"

fn month(year: Int, index: Int) -> time.YearMonth {
  time.YearMonth { year: year + index / 12, month: index % 12 + 1 }
}

fn events_file() -> Text {
  var file = "id,customer,date,kind,edition,through,months,refunds\n"
  for index in reverse 0..12 {
    period = month(2020, index)
    for customer in 1..=customers {
      file.add("p{index},{customer},{period.first_day()},payment,basic,{period.last_day()},,\n")
    }
  }

  for index in 0..1200 {
    period = month(1900, index)
    date = period.first_day()
    file.add("p{index},0,{date},payment,basic,{period.last_day()},,\n")
    file.add("u{index},0,{date},upgrade,pro,,,\nr{index},0,{date},refund,,,,u{index}\n")
    file.add("f{index},0,{date},failed_payment,,,,\ng{index},0,{date},gift,basic,,1,\n")
  }

  file
}

fn check_owns_basic(socket: net.Socket, customer: Int) {
  _ = Udp.write(socket, "check {token} {customer} 1999-12-31")
  var reply = List<u8>()
  _ = tasks.limit_waits(30s, () => Udp.receive(socket, edit reply, 1024))
  expected =
    "allow customer={customer} release=1999-12-31 edition=basic reason=paid_year expires=never\n"
  if reply.utf8_lossy() != expected { panic("customer {customer} got the wrong reply, or none") }
}

fn main() {
  program = Env.get("PROGRAM") else panic("PROGRAM isn't set")
  port = settings.port("PORT") else panic("PORT isn't set")
  io.save("events.csv", events_file())
  command = exec.any_program(program, ["--listen", "127.0.0.1:{port}", "--events", "events.csv"])
  start = exec.Start {
    output: :pipe,
    error: :inherit,
    settings: [exec.EnvVar { name: "TOKEN", value: token }],
  }

  :started(server) = exec.start(command, start) else panic("the server didn't start")
  if Exec.stream(server, :output)?.next() is none { panic("the server didn't start") }

  :ok(socket) = Udp.connect("127.0.0.1", port) else panic("no socket")
  for customer in 0..=customers { check_owns_basic(socket, customer) }
  if exec.stop(server, :term, 10s) is not :exited(0) { panic("the server didn't stop cleanly") }
}
