// Handles one connection. A write gets its reply only once it's safely on disk, and a read sees
// only what's on disk.
import error
import net
import server/auth_throttle
import server/config
import server/listener
import server/rules
import ./browsing
import ./commands
import ./protocol
import ./queries
import ./rejection { Rejection }
import ./replacement { Cursor }
import ./state { database }

const max_sign_in_size = 512
const max_line_size = 65_536

// The teacher may read for a long time between commands, but a stranger has to sign in promptly.
const teacher_idle_timeout = 30m

pub const options: listener.Options = listener.Options {
  idle_timeout: 60s,
  request_read_timeout: 60s,
  shutdown_timeout: 10s,
}

pub fn handle_connection(edit connection: listener.Connection, tokens: config.Tokens) {
  if not sign_in(edit connection, tokens) {
    return connection.send("ERR auth begin with AUTH and the teacher's token\n")
  }

  connection.idle_timeout = teacher_idle_timeout
  connection.send(success([]))
  serve_teacher(edit connection)
}

fn sign_in(edit connection: listener.Connection, tokens: config.Tokens) -> Bool {
  connection.mark_idle()
  token = protocol.parse_sign_in(connection.read_line(max_sign_in_size)) else return false
  auth_throttle.verify_token_text(connection.socket, token, tokens) is :valid(_)
}

fn serve_teacher(edit connection: listener.Connection) {
  var cursor: Cursor? = none
  loop {
    connection.mark_idle()  // A shutdown doesn't wait for a connection that is between requests.
    line = connection.read_line(max_line_size)
    if line.trim().is_empty() { continue }

    match respond(edit cursor, line) {
      :reply(text) => connection.send(text)
      :last_reply(text) => return connection.send(text)
    }
  }
}

type Response = reply(Text) | last_reply(Text)

fn respond(edit cursor: Cursor?, line: [u8]) -> Response {
  carry_out(edit cursor, protocol.parse(line)) catch e {
    match e {
      Rejection(rejection) => :reply("ERR {rejection.reason.name} {rejection.detail}\n")
      error.Error(failure) => {
        // The client's later lines may depend on this one, so they aren't run.
        Log.line("can't save a change: {failure}")
        :last_reply(failure_to_save(failure))
      }
    }
  }
}

fn carry_out(edit cursor: Cursor?, request: protocol.Request) -> Response {
  lines = match request {
    :query(query) => queries.run(database.state(), query)
    :command(command) =>
      database.change(rules.no_caller(), (state, tx) => commands.run(edit state, command, tx.now))
    :browse(browse) => browsing.run(database.state(), edit cursor, browse)
    :take_offer(offer) => {
      swap = browsing.swap_for(cursor, offer)
      shown =
        database.change(rules.no_caller(), (state, _) => commands.take_offer(edit state, swap))
      cursor = none
      shown
    }
    :help => protocol.usages
    :quit => return :last_reply(success([]))
  }

  :reply(success(lines))
}

fn success(lines: [Text]) -> Text {
  var reply = "OK {lines.size}\n"
  for line in lines { reply.add("{line}\n") }
  reply
}

fn failure_to_save(failure: error.Error) -> Str {
  if failure.had_no_effect() {
    "ERR down that couldn't be saved\n"
  } else {
    "ERR down that may or may not have been saved\n"
  }
}

// The listener calls this when a connection ends, unless handle_connection returned normally.
pub fn send_goodbye(socket: net.Conn, reason: listener.EndReason) {
  match reason {
    :full => _ = Net.write(socket, "ERR busy try again later\n")
    :too_long => _ = Net.write(socket, "ERR bad the line is too long\n")
    :draining | :idle | :stopped(_) | :closed | :aborted => {}
  }
}
