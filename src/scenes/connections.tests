// What keeps a connection open, and what ends it.
import server/scenarios { wait, write_bytes }
import ../main { load_example_bank, send, sign_in, with_server }

with scenarios

test "the teacher's mistakes and blank lines leave her connected, until she quits" {
  with_server(() => {
    sign_in("teacher")
    expect send("teacher", "STUDNET ann") == "ERR unknown HELP lists the commands"
    expect send("teacher", "STUDENT") == "ERR bad write STUDENT name"
    expect send("teacher", "\r\n  \nstudent Ann\r") == "OK 0"
    expect send("teacher", "STUDENT ann") == "ERR exists there's already a student ann"
    expect send("teacher", "HELP").contains("\nSTUDENT name\n")

    reply = write_bytes("teacher", "QUIT\nSTUDENT bo\n", 1s)
    expect reply.bytes() == "OK 0\n" and reply.is_closed()
  })
}

test "HELP lists every request" {
  listed = """
    OK 31
    STUDENT name
    STUDENTS
    PASSAGE name paragraph...
    QUESTION name topic easy|medium|hard passage|- prompt answer [choice...]
    CORRECT PASSAGE name paragraph...
    CORRECT QUESTION name topic easy|medium|hard passage|- prompt answer [choice...]
    QUESTIONS [topic]
    READ question
    RETIRE question
    RESTORE question
    GIVEAWAY question question
    UNMARK question question
    DRAFT student,... topic=count,... [easy=count,medium=count,hard=count]
    DRAFTS
    SHOW draft
    REPLACE draft question
    NEXT
    TAKE offer
    SWAP draft old new
    GROUP draft student,...
    APPROVE draft question,... student,...
    ABANDON draft
    COMMIT draft
    TESTS [student,...]
    PAPER test
    ROLL test
    ABSENT test student,...
    GIVE test student [question,...]
    SEEN student
    HELP
    QUIT
    """
  with_server(() => {
    sign_in("teacher")
    expect send("teacher", "HELP") == listed
  })
}

test "a line that's too long ends the connection" {
  with_server(() => {
    sign_in("teacher")
    reply = write_bytes("teacher", "STUDENT {"a".repeat(66_000)}\n", 1s)
    expect reply.bytes() == "ERR bad the line is too long\n" and reply.is_closed()
  })
}

test "a silent stranger is dropped after a minute, and the teacher after half an hour" {
  with_server(() => {
    sign_in("teacher")
    expect not write_bytes("stranger", "", 1s).is_closed()
    wait(2m)
    expect write_bytes("stranger", "", 1s).is_closed()
    expect send("teacher", "STUDENTS") == "OK 0"
    wait(31m)
    expect write_bytes("teacher", "", 1s).is_closed()
  })
}

test "a line has a minute to arrive, and one that takes longer gets no reply and isn't run" {
  with_server(() => {
    for connection in ["prompt", "late"] { sign_in(connection) }

    load_example_bank("prompt")
    expect write_bytes("prompt", "STUDENT c", 100ms).bytes().is_empty()
    expect write_bytes("late", "STUDENT d", 100ms).bytes().is_empty()
    wait(30s)
    expect send("prompt", "y") == "OK 0"
    expect not write_bytes("late", "", 100ms).is_closed()

    wait(40s)
    ended = write_bytes("late", "", 100ms)
    expect ended.is_closed() and ended.bytes().is_empty()
    expect send("prompt", "STUDENTS") == "OK 3\nstudent ann\nstudent bo\nstudent cy"
  })
}
