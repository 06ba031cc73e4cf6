// practice-tests --listen HOST:PORT [--data DIR]
//
// Assembles practice tests from a question bank. The teacher's token comes from TEACHER_TOKEN.
// README.md describes the protocol.
import cli
import net
import settings
import system
import tasks
import server/auth_throttle
import server/config
import server/listener
import server/saved_state
import ./bank
import ./commands
import ./drafts
import ./state { database }
import ./talk

// Wrong guesses from a private network aren't slowed, so a shorter token would soon be found.
const min_token_size = 16

data Options is cli.Cli {
  listen: net.Address,  // where the teacher connects
  data: cli.File?,      // the folder that holds the bank and its history (data by default)
}

// A token is only ever checked against the teacher's.
claim before auth_throttle.verify_token_text(_, _, tokens) {
  any config.token_from_env(name, _) returned teachers {
    name == "TEACHER_TOKEN" and identical(tokens, teachers)
  }
}

// These rule out a second way to what's proved: another socket, another change to the store, or
// another place that removes a mark or saves a draft.
claim never uses network except [run_listener]
claim never uses saved_state.Database.change except [talk.carry_out]
claim never uses talk.carry_out except [talk.handle_connection]
claim never uses bank.Bank.unmark_giveaway except [commands.run]
claim never uses drafts.Drafts.save except [commands.run, commands.take_offer]

fn run_listener(address: net.Address, tokens: config.Tokens) {
  claim never uses saved_state.Store except [talk.handle_connection]

  has_listened = listener.serve(
    address.host,
    address.port,
    talk.options,
    port => Console.line("listening on {address.line_with_port(port)}"),
    connection => talk.handle_connection(edit connection, tokens),
    talk.send_goodbye,
  )
  if not has_listened { tasks.quit(1) }
}

// The exit code is 2 for a bad setting, 3 if the data is in use, 4 if it's damaged, and 1 for any
// other failure.
fn main() {
  system.private_file_modes()  // This machine's other users mustn't read the answers.
  options = cli.read<Options>("practice-tests")
  tokens = config.token_from_env("TEACHER_TOKEN", "teacher")
  if settings.secret("TEACHER_TOKEN") is some(token) and token.expose().size < min_token_size {
    fail config.invalid(
      "TEACHER_TOKEN",
      "it needs at least {min_token_size} bytes, or a student could guess it",
    )
  }

  data: Path = options.data?.path() else "data"
  with saved_state.Store = database.open_in(data, saved_state.Options {}) {
    database.upkeep().run(() => run_listener(options.listen, tokens))
  }
}
