// Handles one connection: it reads each line, runs its commands, and sends their replies.
import tasks
import server/listener { Connection }
import ./commands
import ./errors { Problem }
import ./scene { Scene }
import ./session { LineOutcome, Session }

const max_line_size = 4096
const max_unsent_output = 64 << 10

// A test script may be silent for a long time while it works other equipment.
pub const options: listener.Options = listener.Options {
  idle_timeout: 1h,
  evict_when_full: :any_idle,
  queues_new_callers: false,  // One script's long line mustn't keep a new script waiting.
  shutdown_timeout: 4s,
  files_per_connection: 0,
  memory_per_connection: 1 << 20,
  limits: tasks.Limits { cpu: :per_slice(10s), memory: 8 << 20 },
}

// SCPI carries on after a bad command. But a line that's too long ends the connection, since it may
// be the start of a browser's request that the listener hasn't recognized yet.
pub fn handle_connection(edit connection: Connection, scene: Scene) {
  var session = Session(scene)
  loop {
    connection.mark_idle()  // A shutdown doesn't wait for a connection that is between requests.
    match connection.read_line(max_line_size).into_text() {
      some(line) => if run_line(edit connection, edit session, line) is :cut_off { return }
      none => session.report(:invalid_character)
    }
  }
}

// The replies to a line's queries make one line, with semicolons between them. A script that's cut
// off still gets those so far.
fn run_line(edit connection: Connection, edit session: Session, line: Str) -> LineOutcome {
  var replies = Replies {}
  outcome = session.guard_line(
    edit connection,
    (guarded, client) => run_commands(edit client, edit guarded, line, edit replies),
  )
  if replies.has_any { connection.send(replies.unsent + ['\n']) }
  outcome
}

type Replies { unsent: List<u8> = [], has_any: Bool = false }

fn run_commands(
  edit connection: Connection,
  edit session: Session,
  line: Str,
  edit replies: Replies,
) {
  for command in commands.parse_line(line) {
    match command {
      :invalid(problem) => session.report(problem)
      :action(action) => session.perform(edit connection, action) catch Problem(problem) {
        session.report(problem)
      }
      :query(query) => {
        if replies.has_any { replies.unsent.push(';') }
        replies.unsent.append(session.answer(edit connection, query))
        replies.has_any = true
      }
    }

    // One line can ask for hundreds of traces.
    if replies.unsent.size > max_unsent_output {
      connection.send(replies.unsent)
      replies.unsent.clear()
    }
  }
}
