// What outlasts a power loss.
import server/scenarios { close, set_disk_fault }
import ../main {
  load_example_bank, restart_and_sign_in, send, set_up_class, set_up_roll, sign_in, with_server,
}

with scenarios

test "a confirmed write survives a power failure, and one that wasn't saved isn't visible" {
  with_server(() => {
    sign_in("before")
    expect send("before", "STUDENT ann") == "OK 0"

    restart_and_sign_in("after")
    set_disk_fault(:full)
    expect send("after", "STUDENT bo") == "ERR down that couldn't be saved"
    sign_in("reader")
    expect send("reader", "STUDENTS") == "OK 1\nstudent ann"
  })
}

test "a draft outlasts its connection and the server, but its cursor doesn't, and nothing is seen" {
  with_server(() => {
    set_up_class()
    shown = send("teacher", "DRAFT ann math=1 easy=1")
    expect send("teacher", "REPLACE 1 m1")
      == "OK 3\nreplacing m1\noffer 1\nquestion m2 math hard - 17*19?"
    close("teacher")

    restart_and_sign_in("later")
    expect send("later", "TAKE 1").starts_with("ERR missing there's no cursor")
    expect send("later", "SHOW 1") == shown
    expect send("later", "SEEN ann") == "OK 0"
  })
}

test "a swap outlasts the server, and nothing is seen until its draft is committed" {
  with_server(() => {
    sign_in("teacher")
    load_example_bank("teacher")
    expect send("teacher", "DRAFT ann,bo math=1 easy=1").contains("\nquestion percent ")
    shown = """
      OK 3
      draft 1 ann,bo math=1
      difficulty easy=0,medium=0,hard=1 wanted easy=1,medium=0,hard=0
      question solve math hard - Solve 3x + 5 = 26.
      """
    expect send("teacher", "SWAP 1 percent solve") == shown

    restart_and_sign_in("later")
    expect send("later", "SHOW 1") == shown and send("later", "SEEN ann") == "OK 0"
    expect send("later", "COMMIT 1").ends_with("\nkey 1. x = 7 (solve)")
    expect send("later", "SEEN ann") == "OK 1\nseen solve 1"
  })
}

test "an absence outlasts the server, and another COMMIT" {
  with_server(() => {
    set_up_roll()
    paper = send("teacher", "PAPER 1")
    roll = "OK 2\npresent ann\nabsent bo"
    expect send("teacher", "ABSENT 1 bo") == roll and send("teacher", "COMMIT 1") == paper

    restart_and_sign_in("later")
    expect send("later", "COMMIT 1") == paper and send("later", "ROLL 1") == roll
    expect send("later", "SEEN bo") == "OK 0"
  })
}
