// These tests run the real main on a simulated network, disk and clock.
import server/scenarios { close, power_loss, set_disk_fault, start, wait, write_bytes }

with scenarios

const token = "0123456789abcdef0123456789abcdef"

fn with_server(scenario: fn()) {
  scenarios.run(main, settings: ["--listen", "127.0.0.1:8090", "TEACHER_TOKEN={token}"], scenario)
}

// Sends a request on the named connection, which stays open. Returns the reply, which is empty if
// there wasn't one.
fn send(connection: Str, request: Str) -> Text {
  write_bytes(connection, "{request}\n", 10s).bytes().utf8_lossy().trim_end()
}

fn sign_in(connection: Str) { expect send(connection, "AUTH {token}") == "OK 0" }

test "without the token, nothing is read or changed" {
  with_server(() => {
    first_line = each("STUDENTS", "STUDENT eve", "AUTH", "AUTH wrong", "AUTH {token}0", "")
    reply = write_bytes("stranger", "{first_line}\nAUTH {token}\nSTUDENT eve\n", 1s)
    expect reply.bytes() == "ERR auth begin with AUTH and the teacher's token\n"
    expect reply.is_closed()

    sign_in("teacher")
    expect send("teacher", "STUDENTS") == "OK 0"
  })
}

test "the teacher's mistakes and blank lines leave her connected, until she quits" {
  with_server(() => {
    sign_in("teacher")
    expect send("teacher", "STUDNET ann") == "ERR unknown HELP lists the commands"
    expect send("teacher", "STUDENT") == "ERR bad write STUDENT name"
    expect send("teacher", "\r\n  \nstudent Ann\r") == "OK 0"
    expect send("teacher", "STUDENT ann") == "ERR exists there's already a student ann"
    expect send("teacher", "HELP").contains("\nSTUDENT name\n")

    reply = write_bytes("teacher", "QUIT\nSTUDENT bo\n", 1s)
    expect reply.bytes() == "OK 0\n" and reply.is_closed()
  })
}

test "a line that's too long ends the connection" {
  with_server(() => {
    sign_in("teacher")
    reply = write_bytes("teacher", "STUDENT {"a".repeat(66_000)}\n", 1s)
    expect reply.bytes() == "ERR bad the line is too long\n" and reply.is_closed()
  })
}

test "a silent stranger is dropped after a minute, and the teacher after half an hour" {
  with_server(() => {
    sign_in("teacher")
    expect not write_bytes("stranger", "", 1s).is_closed()
    wait(2m)
    expect write_bytes("stranger", "", 1s).is_closed()
    expect send("teacher", "STUDENTS") == "OK 0"
    wait(31m)
    expect write_bytes("teacher", "", 1s).is_closed()
  })
}

test "a confirmed write survives a power failure, and one that wasn't saved isn't visible" {
  with_server(() => {
    sign_in("before")
    expect send("before", "STUDENT ann") == "OK 0"
    power_loss()
    start([])

    sign_in("after")
    set_disk_fault(:full)
    expect send("after", "STUDENT bo") == "ERR down that couldn't be saved"
    sign_in("reader")
    expect send("reader", "STUDENTS") == "OK 1\nstudent ann"
  })
}
