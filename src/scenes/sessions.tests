// Plays the model's random sessions to the real server.
import server/scenarios
import ../main { restart_and_sign_in, send, sign_in, with_server }
import ../model

with scenarios

// The Classroom stands in for talk.stet and the store, so this checks that they really act alike.
test "the real server agrees with the model, on two connections and through power losses" (
  seed: Int,
) {
  events = model.run_session(seed, steps: 40)
  with_server(() => {
    var restarts = 0
    for connection in ["0", "1"] { sign_in("{restarts}-{connection}") }

    for event in events {
      match event {
        :exchange(connection, request, reply) =>
          expect send("{restarts}-{connection}", request) == with_status(reply)
        :restart => {
          restarts += 1
          restart_and_sign_in("{restarts}-0")
          sign_in("{restarts}-1")
        }
      }
    }
  })
}

fn with_status(reply: Str) -> Text {
  if reply.starts_with("ERR ") { reply } else { "OK {reply.lines().size}\n{reply}".trim_end() }
}
