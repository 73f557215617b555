// Handles one connection: it sends what's in the client's outbox, and runs each line as a command.
// The steps that every line takes are `inline`, which saves about 1% of the work in a flood.
import net
import rate_limit { Bucket, BucketLimit }
import shared_state
import tasks
import server/listener
import ./command { Command }
import ./lobby { Shared }
import ./room { ClientId }
import ./silence
import ./view

const max_line_size = 256

// People make typos, but this many in a row means that the client speaks some other protocol.
const max_unknown_lines = 10

// A hang-up waits behind the client's lines, and until then only a failed reply shows it. Every
// other line is answered, so this keeps the replies at most ten seconds apart.
const max_empty_lines = 100

// Far faster than anyone types. A new connection gets a new burst, so what protects the others in a
// room from a flood is the room's own limit on arrivals.
const line_rate = BucketLimit { n: 10, per: 1s, burst: 50 }

pub const options: listener.Options = listener.Options {
  idle_timeout: silence.limit,  // Only until a client's first line. See wait_for_input.
  shutdown_timeout: 4s,
  files_per_connection: 0,
  // Two outboxes full of talk and news: one being sent, one waiting.
  memory_per_connection: 288 << 10,
  limits: tasks.Limits { cpu: :per_slice(10s), memory: 4 << 20 },
}

// However a connection ends, even in a panic, its Session is dropped and the cleanup runs.
unique type Session { id: ClientId } cleanup disconnect(id)

fn disconnect(id: ClientId) {
  shared_state.change(Shared, (state, tx) => state.disconnect(edit tx, id))
}

pub fn handle_connection(edit connection: listener.Connection) {
  // Replies go through the outbox too, so that none overtakes the news that came before it.
  claim never uses listener.Connection.send except [send_output]

  session = Session { id: shared_state.change(Shared, (state, tx) => state.connect(edit tx)) }
  var pace = Bucket.full(line_rate, Clock.monotonic()), bad_lines = BadLines {}
  var next = first_line(edit connection, session.id)
  while next is some(line) {
    shared_state.change(Shared, (state, _) => state.hear_line(session.id))
    slow_down(edit connection, edit pace)
    if bad_lines.screen(session.id, line) is some(request) { run(session.id, request) }
    next = next_line(edit connection, session.id)
  }
}

// Waits until the client may have another line run.
fn slow_down(edit connection: listener.Connection, edit pace: Bucket) {
  while pace.try_take(line_rate, Clock.monotonic()) is :wait(delay) {
    connection.flush()
    if tasks.sleep(delay) is not :woke { fail listener.EndReason.draining }
  }
}

// The listener calls this whenever a connection ends, unless handle_connection returned normally.
pub fn send_goodbye(socket: net.Conn, reason: listener.EndReason) {
  why = match reason {
    :full => "The server is full."
    :draining => "The server is shutting down."
    :idle => silence.reason
    :too_long => "That line is too long."
    :stopped(_) | :closed | :aborted => return
  }

  _ = Net.write(socket, "{why} Goodbye.\n")
}

// ## Answering a line

// How many lines of each kind have come in a row. Any other line ends a run of empty ones, but only
// a command ends a run of unknown ones.
type BadLines { empty: Int = 0, unknown: Int = 0 }

// Returns the line's command. A line that has none is counted, and answered here if need be.
inline fn BadLines.screen(edit self, id: ClientId, line: [u8]) -> Command? {
  if line.trim().is_empty() {
    @empty += 1
    if @empty == max_empty_lines { dismiss(id, "That's too many empty lines. Goodbye.") }
    return none
  }

  @empty = 0
  request = command.parse(line) catch mistake {
    @unknown += 1
    if @unknown == max_unknown_lines {
      dismiss(id, "That's too many lines that aren't commands. Goodbye.")
    } else {
      refuse(id, view.mistake(mistake))
    }

    return none
  }

  @unknown = 0
  request
}

inline fn run(id: ClientId, request: Command) {
  shared_state.change(Shared, (state, tx) => state.run(edit tx, id, request)) catch refused {
    refuse(id, refused.reason)
  }
}

fn refuse(id: ClientId, reason: Str) {
  shared_state.change(Shared, (state, tx) => state.tell(edit tx, id, view.sorry(reason)))
}

fn dismiss(id: ClientId, goodbye: Str) {
  shared_state.change(Shared, (state, tx) => state.dismiss(edit tx, id, goodbye))
}

// ## Waiting for a line

// Like next_line, but it waits in read_line, which is the only place where a full server can evict
// a client that has typed nothing.
fn first_line(edit connection: listener.Connection, id: ClientId) -> List<u8>? {
  while send_output(edit connection, id) {
    if read_line(edit connection, id) is some(line) { return line }
  }

  none
}

// Sends the client its output until it sends a line. Returns none after its last output.
fn next_line(edit connection: listener.Connection, id: ClientId) -> List<u8>? {
  while send_output(edit connection, id) {
    if not needs_no_more(connection.buffered()) {
      wait_for_input(edit connection, id)
    } else if read_line(edit connection, id) is some(line) {
      return line
    }
  }

  none
}

// Sends what's in the outbox. Returns false if that was the client's last output.
inline fn send_output(edit connection: listener.Connection, id: ClientId) -> Bool {
  outbox = shared_state.change(Shared, (state, _) => state.take_outbox(id))
  connection.send(outbox.text)
  if outbox.is_last { return false }

  connection.mark_idle()
  true
}

// Returns none if there's output to send first.
inline fn read_line(edit connection: listener.Connection, id: ClientId) -> List<u8>? {
  connection.read_line_or(
    max_line_size,
    lobby.output_added.derive(id),
    () => shared_state.read(Shared, state => state.has_output(id)),
  )
}

// Says that there's a whole line, or too much for one and its carriage return.
fn needs_no_more(input: [u8]) -> Bool { input.size > max_line_size + 1 or input.has('\n') }

// Waits until the client types something, has output, or has been silent for too long. The lobby
// decides that last, since the listener's own timeout knows nothing of games.
fn wait_for_input(edit connection: listener.Connection, id: ClientId) {
  connection.idle_timeout = forever
  time_left = shared_state.read(Shared, state => state.time_left(id, Clock.monotonic()))

  // Once the time is up, a stream of output mustn't put off the goodbye.
  match connection.wait_for_more_input_or(
    lobby.output_added.derive(id),
    max(time_left, 0s),
    () => time_left > 0s and shared_state.read(Shared, state => state.has_output(id)),
  ) {
    :input => shared_state.change(Shared, (state, _) => state.hear_input(id))
    :condition_met => {}
    :timed_out => shared_state.change(
      Shared,
      (state, tx) => state.dismiss_if_silent(edit tx, id, Clock.monotonic()),
    )
  }
}
