// TOKEN=… standing --listen HOST:PORT --events FILE
// TOKEN=… RECORD_TOKEN=… standing --listen HOST:PORT --events FILE --journal FILE
//
// A UDP server that tells an app's backend which edition a customer may use today.
import cli
import io
import net
import semaphore
import serving
import settings
import sha256
import tasks
import time
import server/config
import server/mailbox
import ./both_files { BothFiles }
import ./event_file
import ./journal { Journal, Obstacle }
import ./live { Current, Live, Saving, Turn }
import ./parsed_file { ParsedFile }
import ./protocol { TokenHash }
import ./record_protocol
import ./reloading { Watch }

// Nothing but `answer` replies to anyone, so its claims cover all that's sent.
claim never uses Udp.reply except [answer]

// Only `record`, which checks the token, asks for an event to be saved. And only `save`, which
// waits for the disk, makes one count.
claim never uses mailbox.call except [record]
claim never uses Live.add_recorded except [live.save]

data Options is cli.Cli {
  listen: net.Address,  // where the backend sends its datagrams
  events: cli.File,     // the CSV file of billing events
  journal: cli.File?,   // the CSV file in which to record the events that the backend sends
}

data Datagram { sender: net.Peer, bytes: List<u8> }

// What a server needs in order to record events. One that was started without --journal has none.
type Recorder { token_hash: TokenHash, file: Journal }

data TokenHashes { check: TokenHash, record: TokenHash? }

// A sender's address can be forged, so guesses can't be slowed by address. The token has to be
// long.
fn read_token(name: Literal) -> TokenHash {
  secret = settings.secret(name) else fail settings.invalid(name, "isn't set")
  token = secret.expose()
  if not (16 <= token.size <= 256) or token.bytes.any(byte => byte.is_space()) {
    fail settings.invalid(name, "needs 16 to 256 bytes, and no spaces")
  }

  sha256.sha256(token)
}

fn read_record_token(token_hash: TokenHash) -> TokenHash {
  record_hash = read_token("RECORD_TOKEN")
  if record_hash == token_hash {
    fail settings.invalid("RECORD_TOKEN", "must differ from TOKEN")
  }

  record_hash
}

// No check is waiting yet, but the first reload is quicker if its thread has parsed before.
fn load(path: Path) -> Frozen<ParsedFile> {
  text = io.read_text(path) catch e { fail config.exit_error(2, "{e}") }
  parsed = event_file.parse_on_another_thread(text) catch e {
    fail config.exit_error(2, "{path.display()}: {e}")
  }

  parsed else fail config.exit_error(1, "loading was interrupted")
}

// The journal isn't changed unless the token and both files are good.
fn start_recording(
  journal_path: Path,
  events_path: Path,
  check_hash: TokenHash,
) -> (BothFiles, Recorder?) {
  token_hash = read_record_token(check_hash)
  filed = load(events_path)
  var (opened, recorded) = journal.open(journal_path, events_path) catch e {
    fail config.exit_error(2, match e {
      Obstacle(:in_use) => "{journal_path.display()}: another server is using it"
      Obstacle(_) | io.Error(_) => "{e}"
      else => "{journal_path.display()}: {e}"
    })
  }

  known = BothFiles { filed, recorded: Frozen.of(recorded) }
  if known.conflict() is some(conflict) {
    fail config.exit_error(2, "{events_path.display()}: {conflict}")
  }

  opened.recover() catch e { fail config.exit_error(2, "{e}") }
  (known, Recorder { token_hash, file: opened })
}

fn receive(socket: net.Socket) -> tasks.Next<Datagram> {
  var bytes = List<u8>()
  match Udp.receive(socket, edit bytes, protocol.max_request_size) {
    :ok(_, sender) => :ok(Datagram { sender, bytes })
    :refused | :timed_out => :not_yet
    :closed | :canceled | :malformed => :done
  }
}

// Returns none if the server is stopping.
fn record(request: [u8], record_hash: TokenHash) -> Text? {
  claim if not protocol.has_token(request, record_hash) {
    result == "error bad_token\n" and live.record never called and mailbox.call never called
  }

  entry = record_protocol.parse(request, record_hash) catch refusal { return refusal.reply_line() }
  outcome = live.record(entry) catch _ { return none }
  record_protocol.reply_line(entry, outcome)
}

fn answer(socket: net.Socket, datagram: Datagram, hashes: TokenHashes) {
  claim Udp.reply.calls.size <= 1, Udp.reply_all never called
  claim before Udp.reply(_, receiver, bytes) {
    receiver == datagram.sender
      and ((any protocol.respond(request, hash, _, _) returned reply {
        request == datagram.bytes
          and hash == hashes.check
          and reply is some(line)
          and bytes == line.bytes
      })
        or any record(request, hash) returned reply {
          request == datagram.bytes
            and hash == hashes.record
            and request.word_list().first() == "record"
            and reply is some(line)
            and bytes == line.bytes
        })
  }

  reply = if hashes.record is some(record_hash) and record_protocol.is_record(datagram.bytes) {
    record(datagram.bytes, record_hash)
  } else {
    today = time.date(Clock.now()).day_number()
    protocol.respond(datagram.bytes, hashes.check, Live.get(), today)
  }

  line = reply else return
  _ = Udp.reply(socket, datagram.sender, line)  // If it's lost, the backend asks again.
}

// Answers until it's canceled. Each datagram has a task, so a panic costs only that reply.
fn serve(socket: net.Socket, hashes: TokenHashes) {
  tasks.workers<Datagram>(
    max_tasks: tasks.unlimited,  // Records that wait for a slow disk mustn't keep checks out.
    limits: tasks.request_limits,
    () => receive(socket),
    datagram => answer(socket, datagram, hashes),
  )
  if not tasks.is_canceled() { fail config.exit_error(1, "the socket failed") }
}

// The things that a running server does side by side.
type Job = follow(Watch) | keep_journal(Journal) | wait_for_term | serve(net.Socket, TokenHashes)

fn Job.run(edit self) {
  match edit self {
    :follow(watch) => watch.follow()
    :keep_journal(file) => live.keep_journal(edit file)
    :wait_for_term => _ = Signal.wait_for_term()
    :serve(socket, hashes) => serve(socket, hashes)
  }
}

fn run_until_one_ends(edit jobs: [Job]) {
  tasks.each(edit jobs, (_, job) => {
    job.run()
    tasks.cancel_siblings()
  })
}

// The exit code is 2 for a bad option, token, events file or journal, and 1 for any other failure.
fn main() {
  // SIGHUP ends the process until it's first waited for, so that comes before anything slow.
  claim before load(_) { Reload.wait called }

  _ = Reload.wait(-1)  // This returns at once.
  options = cli.read<Options>("standing")
  (address, events_path) = (options.listen, options.events.path())
  check_hash = read_token("TOKEN")
  watch = Watch(events_path)
  (known, recorder) = match options.journal {
    some(file) => start_recording(file.path(), events_path, check_hash)
    none => (BothFiles { filed: load(events_path) }, none)
  }

  hashes = TokenHashes { check: check_hash, record: recorder?.token_hash }
  var jobs: List<Job> = [:follow(watch), :wait_for_term]
  if take recorder is some(Recorder { file, .. }) { jobs.push(:keep_journal(file)) }

  with Live = Current(known), Turn = semaphore.Semaphore.new(1), Saving = mailbox.new() {
    _serving = serving.begin()
    jobs.push(:serve(net.listen_udp(address.host, address.port), hashes))
    Console.line("listening on {address}")
    run_until_one_ends(edit jobs)
  }
}
