// TOKEN=… standing --listen HOST:PORT --events FILE
//
// A UDP server that tells an app's backend which edition a customer may use today.
import cli
import io
import net
import serving
import tasks
import time
import server/config
import ./event_file
import ./ledger { Ledger }
import ./protocol { TokenHash }

data Options is cli.Cli {
  listen: net.Address,  // where the backend sends its datagrams
  events: cli.File,     // the CSV file of billing events
}

data Datagram { sender: net.Peer, bytes: List<u8> }

fn load(path: Path) -> Ledger {
  text = io.read_text(path) catch e { fail config.exit_error(2, "{e}") }
  events = event_file.parse(text) catch e { fail config.exit_error(2, "{path.display()}: {e}") }
  Ledger.of(events)
}

fn receive(socket: net.Socket) -> tasks.Next<Datagram> {
  var bytes = List<u8>()
  match Udp.receive(socket, edit bytes, protocol.max_request_size) {
    :ok(_, sender) => :ok(Datagram { sender, bytes })
    :refused | :timed_out => :not_yet
    :closed | :canceled | :malformed => :done
  }
}

fn answer(socket: net.Socket, datagram: Datagram, token_hash: TokenHash, ledger: Ledger) {
  today = time.date(Clock.now()).day_number()
  reply = protocol.respond(datagram.bytes, token_hash, ledger, today) else return
  _ = Udp.reply(socket, datagram.sender, reply)  // If it's lost, the backend asks again.
}

// Answers until it's canceled. Each datagram has a task, so a panic costs only that reply.
fn serve(socket: net.Socket, token_hash: TokenHash, ledger: Ledger) {
  tasks.workers<Datagram>(
    limits: tasks.request_limits,
    () => receive(socket),
    datagram => answer(socket, datagram, token_hash, ledger),
  )
  if not tasks.is_canceled() { fail config.exit_error(1, "the socket failed") }
}

// The exit code is 2 for a bad option, token or events file, and 1 for any other failure.
fn main() {
  Options { listen: address, events } = cli.read<Options>("standing")
  token_hash = config.secret_hash("TOKEN")
  ledger = load(events.path())
  _serving = serving.begin()
  socket = net.listen_udp(address.host, address.port)
  Console.line("listening on {address}")
  tasks.cancel_when(() => serve(socket, token_hash, ledger), () => { _ = Signal.wait_for_term() })
}
