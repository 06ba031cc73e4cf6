// Handles one connection. A write gets its reply only once it's safely on disk, and a read sees
// only what's on disk.
import error
import net
import server/auth_throttle
import server/config
import server/listener
import server/rules
import server/saved_state
import ./browsing
import ./commands
import ./protocol
import ./queries
import ./rejection { Rejection }
import ./replacement { Cursor }
import ./state { State, database }

const max_token_size = 16_384  // config.token_from_env accepts no more.
const max_sign_in_size = "AUTH ".size + max_token_size
const max_line_size = 65_536

// The teacher may read for a long time between commands, but a stranger has to sign in promptly.
const teacher_idle_timeout = 30m

pub const options: listener.Options = listener.Options {
  idle_timeout: 60s,
  request_read_timeout: 60s,
  shutdown_timeout: 10s,
}

const refusal = "ERR auth begin with AUTH and the teacher's token\n"

spec fn is_signed_in() -> Bool { auth_throttle.verify_token_text returned :valid(_) }

pub fn handle_connection(edit connection: listener.Connection, tokens: config.Tokens) {
  // Until the token is accepted, the stored data is out of reach and there's only one reply.
  claim never uses saved_state.Store except [serve_teacher]
  claim before serve_teacher(_) { is_signed_in() }
  claim before listener.Connection.send(_, reply) { is_signed_in() or reply == refusal }
  claim if succeeds {
    after auth_throttle.verify_token_text(_, _, _) returned :valid(_) { serve_teacher called }
  }

  if not sign_in(edit connection, tokens) { return connection.send(refusal) }

  connection.idle_timeout = teacher_idle_timeout
  connection.send(success([]))
  serve_teacher(edit connection)
}

fn sign_in(edit connection: listener.Connection, tokens: config.Tokens) -> Bool {
  claim before auth_throttle.verify_token_text(_, token, _) {
    last listener.Connection.read_line returned line and protocol.parse_sign_in(line) == token
  }

  connection.mark_idle()
  token = protocol.parse_sign_in(connection.read_line(max_sign_in_size)) else return false
  auth_throttle.verify_token_text(connection.socket, token, tokens) is :valid(_)
}

fn serve_teacher(edit connection: listener.Connection) {
  var cursor: Cursor? = none
  loop {
    connection.mark_idle()  // A shutdown doesn't wait for a connection that is between requests.
    line = connection.read_line(max_line_size)
    if line.trim().is_empty() { continue }

    match respond(edit cursor, line) {
      :reply(text) => connection.send(text)
      :last_reply(text) => return connection.send(text)
    }
  }
}

type Response = reply(Text) | last_reply(Text)

spec fn Response.text(self) -> Str {
  match self {
    :reply(text) | :last_reply(text) => text
  }
}

fn respond(edit cursor: Cursor?, line: [u8]) -> Response {
  claim before carry_out(_, request) {
    any protocol.parse(given) returned parsed { given == line and identical(parsed, request) }
  }

  // A request that was carried out gets its own reply, and any other gets an error.
  claim every carry_out(_, _) returned response { result == response }
  claim carry_out returned _ or result.text().starts_with("ERR ")

  browsing.close_on_replace(edit cursor, line)
  carry_out(edit cursor, protocol.parse(line)) catch e {
    match e {
      Rejection(rejection) => :reply("ERR {rejection.reason.name} {rejection.detail}\n")
      error.Error(failure) => {
        // The client's later lines may depend on this one, so they aren't run.
        Log.line("can't save a change: {failure}")
        :last_reply(failure_to_save(failure))
      }
    }
  }
}

fn carry_out(edit cursor: Cursor?, request: protocol.Request) -> Response {
  // Only a command or a TAKE changes anything, and it's the one that was asked for.
  claim if request is not :command(_) | :take_offer(_) { saved_state.Database.change never called }
  claim saved_state.Database.change.calls.size <= 1
  claim before commands.run(_, command, _) {
    request is :command(asked) and identical(asked, command)
  }

  claim before commands.take_offer(_, offer) {
    request is :take_offer(number)
      and old cursor is some(open)
      and offer.target == open.target
      and open.offers.get(number - 1) == offer.incoming
  }

  // A change is only confirmed once the store has saved it.
  claim if succeeds and request is :command(_) | :take_offer(_) {
    any saved_state.Database<State>.change<List<Text>>(_, _, _) returned lines {
      result is :reply(text) and text == success(lines)
    }
  }

  // A command or a query really is run, and the reply has just the lines that it gave.
  claim if succeeds and request is :command(_) {
    any commands.run(_, _, _) returned lines { result is :reply(text) and text == success(lines) }
  }

  claim if succeeds and request is :query(asked) {
    any queries.run(_, query) returned lines {
      query == asked and result is :reply(text) and text == success(lines)
    }
  }

  lines = match request {
    :query(query) => queries.run(database.state(), query)
    :command(command) =>
      database.change(rules.no_caller(), (state, tx) => commands.run(edit state, command, tx.now))
    :browse(browse) => browsing.run(database.state(), edit cursor, browse)
    :take_offer(number) => {
      offer = browsing.chosen_offer(cursor, number)
      shown =
        database.change(rules.no_caller(), (state, _) => commands.take_offer(edit state, offer))
      cursor = none
      shown
    }
    :help => protocol.usages
    :quit => return :last_reply(success([]))
  }

  :reply(success(lines))
}

fn success(lines: [Text]) -> Text {
  claim result == "OK {lines.size}\n".bytes + lines.flat_map(line => "{line}\n".bytes)

  var reply = "OK {lines.size}\n"
  for line in lines { reply.add("{line}\n") }
  reply
}

fn failure_to_save(failure: error.Error) -> Str {
  if failure.had_no_effect() {
    "ERR down that couldn't be saved\n"
  } else {
    "ERR down that may or may not have been saved\n"
  }
}

// The listener calls this when a connection ends, unless handle_connection returned normally.
pub fn send_goodbye(socket: net.Conn, reason: listener.EndReason) {
  match reason {
    :full => _ = Net.write(socket, "ERR busy try again later\n")
    :too_long => _ = Net.write(socket, "ERR bad the line is too long\n")
    :draining | :idle | :stopped(_) | :closed | :aborted => {}
  }
}
