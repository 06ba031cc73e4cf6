// Requests that arrive at once, on different connections.
import tasks
import server/scenarios
import ../main {
  restart_and_sign_in, send, send_all, set_up_class, set_up_roll, sign_in, with_server,
}

with scenarios

test "a copy is refused after a restart, and only one of two that race gets in" {
  with_server(() => {
    for name in ["0", "1"] { sign_in(name) }

    replies = simulate(only: [], () => {
      tasks.map_index(2, i => send("{i}", "QUESTION q{i} math easy - 7x8? 56"))
    })

    first = replies.find("OK 0") else panic("neither got in")
    refusal = "ERR exists that would be a copy of question q{first}"
    expect replies[1 - first] == refusal

    expect send("0", "RETIRE q{first}") == "OK 0"

    restart_and_sign_in("later")
    expect send("later", "QUESTION again art hard - ' 7x8? ' 54") == refusal
  })
}

test "when two drafts with the same question are committed at once, only one goes through" {
  with_server(() => {
    set_up_class()
    for name in ["0", "1"] {
      sign_in(name)
      expect send(name, "DRAFT ann math=1 easy=1").contains("question m1 ")
    }

    replies = simulate(only: [], () => tasks.map_index(2, i => send("{i}", "COMMIT {i + 1}")))
    expect replies.count(reply => reply.ends_with("key 1. 2 (m1)")) == 1
    expect replies.has("ERR not_ready 1 problem, first: repeat m1 ann")
  })
}

test "when a commit races a swap or an abandonment, what's seen is what's on the paper" {
  with_server(() => {
    set_up_class()
    sign_in("other")
    send_all("other", ["DRAFT ann math=1 easy=1", "REPLACE 1 m1"])

    rival = each("TAKE 1", "SWAP 1 m1 m2", "ABANDON 1")
    (paper, answer) = simulate(
      only: [],
      () => tasks.all(() => send("teacher", "COMMIT 1"), () => send("other", rival)),
    )
    seen = send("teacher", "SEEN ann")
    if answer == "ERR missing there's no open draft 1" {
      expect paper.ends_with("(m1)") and seen == "OK 1\nseen m1 1"
    } else if rival == "TAKE 1" {
      expect paper.ends_with("(m2)") and seen == "OK 1\nseen m2 1"
      expect send("other", "NEXT").starts_with("ERR missing there's no cursor")
    } else if rival == "SWAP 1 m1 m2" {
      expect paper.ends_with("(m2)") and seen == "OK 1\nseen m2 1"
    } else {
      expect paper == "ERR missing there's no open draft 1" and seen == "OK 0"
    }
  })
}

test "when two swaps bring the same question into a draft at once, only one goes through" {
  with_server(() => {
    set_up_class()
    send_all("teacher", ["DRAFT ann math=2", "QUESTION m3 math easy - 2+2? 4"])

    for name in ["0", "1"] { sign_in(name) }

    replies = simulate(only: [], () => tasks.map_index(2, i => send("{i}", "SWAP 1 m{i + 1} m3")))
    expect replies.has("ERR exists the draft already has m3")
    expect replies.has(send("teacher", "SHOW 1"))
  })
}

test "when a GIVE races a commit of the same questions, the student only gets one of them" {
  with_server(() => {
    set_up_roll()
    sign_in("other")
    expect send("other", "GROUP 2 cy").starts_with("OK")
    (given, paper) = simulate(
      only: [],
      () => tasks.all(() => send("teacher", "GIVE 1 cy"), () => send("other", "COMMIT 2")),
    )
    seen = send("teacher", "SEEN cy")
    if given == "OK 0" {
      expect paper.starts_with("ERR not_ready 2 problems") and seen == "OK 2\nseen m1 1\nseen m2 1"
    } else {
      expect given.starts_with("ERR not_ready repeats ") and paper.starts_with("OK")
      expect seen == "OK 2\nseen m1 2\nseen m2 2"
    }
  })
}
