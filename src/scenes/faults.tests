// Each of these runs many times, with a different fault inside `simulate`: a crash, a power loss, a
// full disk or a failed sync, at each write and sync in turn.
import server/scenarios
import ../main { send, set_up_class, set_up_roll, sign_in, with_server }

with scenarios

test "whatever fails, a commit happens whole or not at all, and a confirmed one is kept" {
  with_server(() => {
    set_up_class()
    expect send("teacher", "DRAFT ann,bo math=2").starts_with("OK")
    reply = simulate(() => send("teacher", "COMMIT 1"))

    sign_in("later")
    was_saved = send("later", "PAPER 1").starts_with("OK")
    if reply.starts_with("OK") { expect send("later", "PAPER 1") == reply }
    if reply == "ERR down that couldn't be saved" { expect not was_saved }
    expect (send("later", "DRAFTS") == "OK 0") == was_saved
    for student in ["ann", "bo"] {
      expect send("later", "SEEN {student}")
        == if was_saved { "OK 2\nseen m1 1\nseen m2 1" } else { "OK 0" }
    }

    expect send("later", "COMMIT 1").starts_with("OK")
    expect send("later", "TESTS") == "OK 1\ntest 1 ann,bo 2 questions"
  })
}

test "whatever fails, an ABSENT happens whole or not at all, and a confirmed one is kept" {
  with_server(() => {
    set_up_roll()
    reply = simulate(() => send("teacher", "ABSENT 1 ann,bo"))

    sign_in("later")
    roll = send("later", "ROLL 1")
    was_saved = roll == "OK 2\nabsent ann\nabsent bo"
    expect was_saved or roll == "OK 2\npresent ann\npresent bo"
    if reply.starts_with("OK") { expect was_saved }
    if reply == "ERR down that couldn't be saved" { expect not was_saved }
    for student in ["ann", "bo"] {
      expect send("later", "SEEN {student}")
        == if was_saved { "OK 0" } else { "OK 2\nseen m1 1\nseen m2 1" }
    }

    expect send("later", "GIVE 1 ann") == "OK 0"
    expect send("later", "COMMIT 2").starts_with(if was_saved { "ERR not_ready " } else { "OK" })
  })
}

test "whatever fails, a GIVE happens whole or not at all, and a confirmed one is kept" {
  with_server(() => {
    set_up_roll()
    reply = simulate(() => send("teacher", "GIVE 1 cy"))

    sign_in("later")
    roll = send("later", "ROLL 1")
    was_saved = roll == "OK 3\npresent ann\npresent bo\npresent cy"
    expect was_saved or roll == "OK 2\npresent ann\npresent bo"
    if reply.starts_with("OK") { expect was_saved }
    if reply == "ERR down that couldn't be saved" { expect not was_saved }
    expect send("later", "SEEN cy") == if was_saved { "OK 2\nseen m1 1\nseen m2 1" } else { "OK 0" }
  })
}

test "whatever fails, a SWAP happens whole or not at all, and a confirmed one is kept" {
  with_server(() => {
    set_up_roll()
    expect send("teacher", "QUESTION m3 math easy - 2+2? 4") == "OK 0"
    before = send("teacher", "SHOW 2")
    reply = simulate(() => send("teacher", "SWAP 2 m1 m3"))

    sign_in("later")
    shown = send("later", "SHOW 2")
    if reply.starts_with("OK") { expect shown == reply }
    if reply == "ERR down that couldn't be saved" { expect shown == before }
    if shown != before {
      expect send("later", "SWAP 2 m3 m1").ends_with("\napproved m2 ann\nproblem repeat m1 ann")
    }
  })
}
