// Starts and talks to the built server, for the scripts beside this file.
import exec
import net
import settings
import tasks

pub const header = "id,customer,date,kind,edition,through,months,refunds\n"
pub const record_token = "fedcba9876543210"
const token = "0123456789abcdef"

// It's for a past year, so that the verdict doesn't depend on today's date.
pub fn paid_year(customer: Int) -> Text { "p,{customer},2020-01-01,payment,basic,2020-12-31,,\n" }

fn port_number() -> net.Port { settings.port("PORT") else panic("PORT isn't set") }

// Runs the server on events.csv, and doesn't wait for it.
pub fn launch(has_journal: Bool) -> exec.Child {
  program = Env.get("PROGRAM") else panic("PROGRAM isn't set")
  var options: List<Text> = ["--listen", "127.0.0.1:{port_number()}", "--events", "events.csv"]
  var tokens: List<exec.EnvVar> = [exec.EnvVar { name: "TOKEN", value: token }]
  if has_journal {
    options.append(["--journal", "journal.csv"])
    tokens.push(exec.EnvVar { name: "RECORD_TOKEN", value: record_token })
  }

  how = exec.Start { output: :pipe, error: :inherit, settings: tokens }
  :started(child) =
    exec.start(exec.any_program(program, options), how) else panic("the server didn't start")
  child
}

// Returns once the server is listening.
pub fn start(has_journal: Bool = false) -> exec.Child {
  child = launch(has_journal)
  if Exec.stream(child, :output)?.next() is none { panic("the server didn't start") }
  child
}

pub fn stop(take child: exec.Child, time_limit: Duration = 10s) {
  if exec.stop(child, :term, time_limit) is not :exited(0) {
    panic("the server didn't stop cleanly")
  }
}

pub fn connect() -> net.Socket {
  :ok(socket) = Udp.connect("127.0.0.1", port_number()) else panic("no socket")
  socket
}

pub fn send(socket: net.Socket, request: Str, time_limit: Duration = 30s) -> Text {
  _ = Udp.write(socket, request)
  var reply = List<u8>()
  _ = tasks.limit_waits(time_limit, () => Udp.receive(socket, edit reply, 1024))
  if reply.is_empty() { panic("a request wasn't answered") }
  reply.utf8_lossy()
}

pub fn check(socket: net.Socket, customer: Int, time_limit: Duration = 30s) -> Text {
  send(socket, "check {token} {customer} 1999-12-31", time_limit)
}

pub fn check_owns_basic(socket: net.Socket, customer: Int) {
  expected =
    "allow customer={customer} release=1999-12-31 edition=basic reason=paid_year expires=never\n"
  if check(socket, customer) != expected { panic("customer {customer} got the wrong reply") }
}
