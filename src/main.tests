// These tests run the real main on a simulated network, disk and clock.
import shlex
import tasks
import server/scenarios { close, power_loss, set_disk_fault, start, wait, write_bytes }
import ./helpers
import ./model

with scenarios

const token = "0123456789abcdef0123456789abcdef"

fn with_server(scenario: fn()) { with_token(token, scenario) }

fn with_token(chosen: Str, scenario: fn()) {
  scenarios.run(main, settings: ["--listen", "127.0.0.1:8090", "TEACHER_TOKEN={chosen}"], scenario)
}

// Sends a request on the named connection, which stays open. Returns the reply, which is empty if
// there wasn't one.
fn send(connection: Str, request: Str) -> Text {
  write_bytes(connection, "{request}\n", 10s).bytes().utf8_lossy().trim_end()
}

fn sign_in(connection: Str) { expect send(connection, "AUTH {token}") == "OK 0" }

// Sends requests that all have to succeed.
fn send_all(connection: Str, requests: [Str]) {
  for request in requests { expect send(connection, request).starts_with("OK") }
}

// Sends requests that all have to succeed, and to have nothing to say.
fn load(connection: Str, requests: [Str]) {
  for request in requests { expect send(connection, request) == "OK 0" }
}

fn load_example_bank(connection: Str) {
  load(connection, helpers.example_bank.lines().map(line => line[..]))
}

// The power fails, which closes every connection, and the server starts again.
fn restart_and_sign_in(connection: Str) {
  power_loss()
  start([])
  sign_in(connection)
}

test "without the token, nothing is read or changed" {
  with_server(() => {
    first_line = each("STUDENTS", "STUDENT eve", "AUTH", "AUTH wrong", "AUTH {token}0", "")
    reply = write_bytes("stranger", "{first_line}\nAUTH {token}\nSTUDENT eve\n", 1s)
    expect reply.bytes() == "ERR auth begin with AUTH and the teacher's token\n"
    expect reply.is_closed()

    sign_in("teacher")
    expect send("teacher", "STUDENTS") == "OK 0"
  })
}

test "the teacher can sign in with a passphrase, or with the longest token" {
  chosen = each("correct horse battery staple", "“Ann’s horse” and ‘Bo’", "x".repeat(16_384))
  with_token(chosen, () => {
    expect send("teacher", "AUTH {chosen}") == "OK 0"
    expect send("teacher", "STUDENTS") == "OK 0"
  })
}

test "the server needs a token of 16 bytes, however few characters that is" {
  (too_short, enough) = each(("abcdefghijklmno", "abcdefghijklmnop"), ("éééééééa", "éééééééé"))
  scenarios.run(main, autostart: false, () => {
    refused = scenarios.start_command("TEACHER_TOKEN={too_short} --listen 127.0.0.1:8090")
    expect refused.wait_for_exit(1s) == 2

    started = scenarios.start_command("TEACHER_TOKEN={enough} --listen 127.0.0.1:8090")
    expect started.wait_for_exit(1s) is none
    expect send("teacher", "AUTH {enough}") == "OK 0"
  })
}

// A part of a token. Spaces and quotes have a meaning in other requests.
type Piece = letters(u8) | space | tab | quote | apostrophe | backslash | other(Char)

fn Piece.spelling(self) -> Text {
  match self {
    :letters(count) => "x".repeat(Int(count) * 8)
    :space => " "
    :tab => "\t"
    :quote => `"`
    :apostrophe => "'"
    :backslash => `\`
    :other(char) => "{char}"
  }
}

test "whatever token the server starts with is long enough and signs in, and a near miss doesn't" (
  pieces: List<Piece>,
) {
  chosen = pieces.map(piece => piece.spelling()).join("")
  scenarios.run(main, autostart: false, () => {
    server = scenarios.start_command("TEACHER_TOKEN={shlex.quote(chosen)} --listen 127.0.0.1:8090")
    if server.wait_for_exit(1s) is some(code) {
      expect code == 2
      return
    }

    expect chosen.trim().size >= 16
    expect send("teacher", "AUTH {chosen}") == "OK 0"
    for at, guess in ["{chosen} x", "x {chosen}", `"` + chosen + `"`] {
      expect send("stranger {at}", "AUTH {guess}").starts_with("ERR auth ")
    }
  })
}

test "AUTH ignores its own case, and the spaces around the token" {
  with_server(() => {
    expect send("teacher", each("auth {token}", "  AUTH \t {token} \r")) == "OK 0"
  })
}

test "the teacher's mistakes and blank lines leave her connected, until she quits" {
  with_server(() => {
    sign_in("teacher")
    expect send("teacher", "STUDNET ann") == "ERR unknown HELP lists the commands"
    expect send("teacher", "STUDENT") == "ERR bad write STUDENT name"
    expect send("teacher", "\r\n  \nstudent Ann\r") == "OK 0"
    expect send("teacher", "STUDENT ann") == "ERR exists there's already a student ann"
    expect send("teacher", "HELP").contains("\nSTUDENT name\n")

    reply = write_bytes("teacher", "QUIT\nSTUDENT bo\n", 1s)
    expect reply.bytes() == "OK 0\n" and reply.is_closed()
  })
}

test "HELP lists every request" {
  listed = """
    OK 31
    STUDENT name
    STUDENTS
    PASSAGE name paragraph...
    QUESTION name topic easy|medium|hard passage|- prompt answer [choice...]
    CORRECT PASSAGE name paragraph...
    CORRECT QUESTION name topic easy|medium|hard passage|- prompt answer [choice...]
    QUESTIONS [topic]
    READ question
    RETIRE question
    RESTORE question
    GIVEAWAY question question
    UNMARK question question
    DRAFT student,... topic=count,... [easy=count,medium=count,hard=count]
    DRAFTS
    SHOW draft
    REPLACE draft question
    NEXT
    TAKE offer
    SWAP draft old new
    GROUP draft student,...
    APPROVE draft question,... student,...
    ABANDON draft
    COMMIT draft
    TESTS [student,...]
    PAPER test
    ROLL test
    ABSENT test student,...
    GIVE test student [question,...]
    SEEN student
    HELP
    QUIT
    """
  with_server(() => {
    sign_in("teacher")
    expect send("teacher", "HELP") == listed
  })
}

test "a line that's too long ends the connection" {
  with_server(() => {
    sign_in("teacher")
    reply = write_bytes("teacher", "STUDENT {"a".repeat(66_000)}\n", 1s)
    expect reply.bytes() == "ERR bad the line is too long\n" and reply.is_closed()
  })
}

test "a silent stranger is dropped after a minute, and the teacher after half an hour" {
  with_server(() => {
    sign_in("teacher")
    expect not write_bytes("stranger", "", 1s).is_closed()
    wait(2m)
    expect write_bytes("stranger", "", 1s).is_closed()
    expect send("teacher", "STUDENTS") == "OK 0"
    wait(31m)
    expect write_bytes("teacher", "", 1s).is_closed()
  })
}

test "a line has a minute to arrive, and one that takes longer gets no reply and isn't run" {
  with_server(() => {
    for connection in ["prompt", "late"] { sign_in(connection) }

    load_example_bank("prompt")
    expect write_bytes("prompt", "STUDENT c", 100ms).bytes().is_empty()
    expect write_bytes("late", "STUDENT d", 100ms).bytes().is_empty()
    wait(30s)
    expect send("prompt", "y") == "OK 0"
    expect not write_bytes("late", "", 100ms).is_closed()

    wait(40s)
    ended = write_bytes("late", "", 100ms)
    expect ended.is_closed() and ended.bytes().is_empty()
    expect send("prompt", "STUDENTS") == "OK 3\nstudent ann\nstudent bo\nstudent cy"
  })
}

test "a confirmed write survives a power failure, and one that wasn't saved isn't visible" {
  with_server(() => {
    sign_in("before")
    expect send("before", "STUDENT ann") == "OK 0"

    restart_and_sign_in("after")
    set_disk_fault(:full)
    expect send("after", "STUDENT bo") == "ERR down that couldn't be saved"
    sign_in("reader")
    expect send("reader", "STUDENTS") == "OK 1\nstudent ann"
  })
}

test "a copy is refused after a restart, and only one of two that race gets in" {
  with_server(() => {
    for name in ["0", "1"] { sign_in(name) }

    replies = simulate(only: [], () => {
      tasks.map_index(2, i => send("{i}", "QUESTION q{i} math easy - 7x8? 56"))
    })

    first = replies.find("OK 0") else panic("neither got in")
    refusal = "ERR exists that would be a copy of question q{first}"
    expect replies[1 - first] == refusal

    expect send("0", "RETIRE q{first}") == "OK 0"

    restart_and_sign_in("later")
    expect send("later", "QUESTION again art hard - ' 7x8? ' 54") == refusal
  })
}

// Ann and Bo, and two questions in one topic.
fn set_up_class() {
  sign_in("teacher")
  load("teacher", [
    "STUDENT ann",
    "STUDENT bo",
    "QUESTION m1 math easy - 1+1? 2",
    "QUESTION m2 math hard - 17*19? 323",
  ])
}

test "a stranger gets the same refusal for every request, while the teacher is signed in" {
  with_server(() => {
    set_up_class()
    send_all("teacher", ["DRAFT ann math=1 easy=1", "COMMIT 1", "DRAFT bo math=2"])

    views: List<Text> = ["STUDENTS", "READ m1", "DRAFTS", "TESTS", "SEEN bo", "ROLL 1"]
    before = views.map(request => send("teacher", request))
    near_misses: List<Text> = [
      "AUTH {token[..31]}",
      "AUTH {token[1..]}",
      "AUTH {token.upper_ascii()}",
      "AUTH {token} {token}",
      "AUTH teacher",
      `AUTH ""`,
      "PAPER {token}",
      "{token}",
    ]
    requests: List<Text> = [
      "PAPER 1", "PAPER 9", "COMMIT 2", "ABANDON 2", "GIVEAWAY m1 m2", "HELP", "QUIT",
      "GIVE 1 bo", "ABSENT 1 ann", "GROUP 2 ann", "SWAP 2 m1 m2",
    ]
    for at, first_line in near_misses + requests + views {
      reply = write_bytes("stranger {at}", "{first_line}\nPAPER 1\nCOMMIT 2\n", 1s)
      expect reply.bytes() == "ERR auth begin with AUTH and the teacher's token\n"
      expect reply.is_closed()
    }

    expect views.map(request => send("teacher", request)) == before
  })
}

test "a draft outlasts its connection and the server, but its cursor doesn't, and nothing is seen" {
  with_server(() => {
    set_up_class()
    shown = send("teacher", "DRAFT ann math=1 easy=1")
    expect send("teacher", "REPLACE 1 m1")
      == "OK 3\nreplacing m1\noffer 1\nquestion m2 math hard - 17*19?"
    close("teacher")

    restart_and_sign_in("later")
    expect send("later", "TAKE 1").starts_with("ERR missing there's no cursor")
    expect send("later", "SHOW 1") == shown
    expect send("later", "SEEN ann") == "OK 0"
  })
}

test "a swap outlasts the server, and nothing is seen until its draft is committed" {
  with_server(() => {
    sign_in("teacher")
    load_example_bank("teacher")
    expect send("teacher", "DRAFT ann,bo math=1 easy=1").contains("\nquestion percent ")
    shown = """
      OK 3
      draft 1 ann,bo math=1
      difficulty easy=0,medium=0,hard=1 wanted easy=1,medium=0,hard=0
      question solve math hard - Solve 3x + 5 = 26.
      """
    expect send("teacher", "SWAP 1 percent solve") == shown

    restart_and_sign_in("later")
    expect send("later", "SHOW 1") == shown and send("later", "SEEN ann") == "OK 0"
    expect send("later", "COMMIT 1").ends_with("\nkey 1. x = 7 (solve)")
    expect send("later", "SEEN ann") == "OK 1\nseen solve 1"
  })
}

test "after a malformed REPLACE, TAKE doesn't change the draft that was browsed before" {
  with_server(() => {
    set_up_class()
    shown = send("teacher", "DRAFT ann math=1 easy=1")
    expect send("teacher", "REPLACE 1 m1").contains("\noffer 1\n")
    expect send("teacher", "REPLACE 1").starts_with("ERR bad ")
    expect send("teacher", "TAKE 1").starts_with("ERR missing ")
    expect send("teacher", "SHOW 1") == shown
  })
}

// What follows a line's first word.
type Ending = nothing | draft | lost_question | open_quote | stray_quote | bytes(List<u8>)

fn Ending.spelling(self) -> List<u8> {
  match self {
    :nothing => []
    :draft => concat(["\t1"])
    :lost_question => concat([" 1 lost"])
    :open_quote => concat([` 1 "m1`])
    :stray_quote => concat([" 1 m1's m2's"])
    :bytes(rest) => concat([" 9 ", rest.filter(c => c != '\n')])
  }
}

test "a refused line closes the cursor just when its first word is REPLACE" (
  endings: List<Ending>,
) {
  replaces: List<Text> = ["REPLACE", " \treplace", `"Replace"`, "'REPLACE'"]
  others: List<Text> = ["REPLACED", "REPLAC", `"REPLACE 1"`, `REPLACE"`, "X REPLACE"]
  with_server(() => {
    set_up_class()
    expect send("teacher", "DRAFT ann math=1 easy=1").starts_with("OK")
    for ending in endings.first_items(4) {
      for start in replaces + others {
        expect send("teacher", "REPLACE 1 m1").starts_with("OK")
        line = concat([start, ending.spelling(), "\n"])
        expect write_bytes("teacher", line, 10s).bytes().starts_with("ERR ")
        expect send("teacher", "NEXT")
          == if replaces.has(start) {
            "ERR missing there's no cursor, so begin with REPLACE"
          } else {
            "OK 1\nend"
          }
      }
    }
  })
}

test "when two drafts with the same question are committed at once, only one goes through" {
  with_server(() => {
    set_up_class()
    for name in ["0", "1"] {
      sign_in(name)
      expect send(name, "DRAFT ann math=1 easy=1").contains("question m1 ")
    }

    replies = simulate(only: [], () => tasks.map_index(2, i => send("{i}", "COMMIT {i + 1}")))
    expect replies.count(reply => reply.ends_with("key 1. 2 (m1)")) == 1
    expect replies.has("ERR not_ready 1 problem, first: repeat m1 ann")
  })
}

test "when a commit races a swap or an abandonment, what's seen is what's on the paper" {
  with_server(() => {
    set_up_class()
    sign_in("other")
    send_all("other", ["DRAFT ann math=1 easy=1", "REPLACE 1 m1"])

    rival = each("TAKE 1", "SWAP 1 m1 m2", "ABANDON 1")
    (paper, answer) = simulate(
      only: [],
      () => tasks.all(() => send("teacher", "COMMIT 1"), () => send("other", rival)),
    )
    seen = send("teacher", "SEEN ann")
    if answer == "ERR missing there's no open draft 1" {
      expect paper.ends_with("(m1)") and seen == "OK 1\nseen m1 1"
    } else if rival == "TAKE 1" {
      expect paper.ends_with("(m2)") and seen == "OK 1\nseen m2 1"
      expect send("other", "NEXT").starts_with("ERR missing there's no cursor")
    } else if rival == "SWAP 1 m1 m2" {
      expect paper.ends_with("(m2)") and seen == "OK 1\nseen m2 1"
    } else {
      expect paper == "ERR missing there's no open draft 1" and seen == "OK 0"
    }
  })
}

test "when two swaps bring the same question into a draft at once, only one goes through" {
  with_server(() => {
    set_up_class()
    send_all("teacher", ["DRAFT ann math=2", "QUESTION m3 math easy - 2+2? 4"])

    for name in ["0", "1"] { sign_in(name) }

    replies = simulate(only: [], () => tasks.map_index(2, i => send("{i}", "SWAP 1 m{i + 1} m3")))
    expect replies.has("ERR exists the draft already has m3")
    expect replies.has(send("teacher", "SHOW 1"))
  })
}

// This runs many times, each with a different fault inside `simulate`: a crash, a power loss, a
// full disk or a failed sync, at each write and sync in turn.
test "whatever fails, a commit happens whole or not at all, and a confirmed one is kept" {
  with_server(() => {
    set_up_class()
    expect send("teacher", "DRAFT ann,bo math=2").starts_with("OK")
    reply = simulate(() => send("teacher", "COMMIT 1"))

    sign_in("later")
    was_saved = send("later", "PAPER 1").starts_with("OK")
    if reply.starts_with("OK") { expect send("later", "PAPER 1") == reply }
    if reply == "ERR down that couldn't be saved" { expect not was_saved }
    expect (send("later", "DRAFTS") == "OK 0") == was_saved
    for student in ["ann", "bo"] {
      expect send("later", "SEEN {student}")
        == if was_saved { "OK 2\nseen m1 1\nseen m2 1" } else { "OK 0" }
    }

    expect send("later", "COMMIT 1").starts_with("OK")
    expect send("later", "TESTS") == "OK 1\ntest 1 ann,bo 2 questions"
  })
}

// Ann and Bo have had test 1 with both questions, and draft 2 has them again, approved for Ann.
fn set_up_roll() {
  set_up_class()
  send_all("teacher", [
    "STUDENT cy",
    "DRAFT ann,bo math=2",
    "COMMIT 1",
    "DRAFT ann math=2",
    "APPROVE 2 m1,m2 ann",
  ])
}

test "an absence outlasts the server, and another COMMIT" {
  with_server(() => {
    set_up_roll()
    paper = send("teacher", "PAPER 1")
    roll = "OK 2\npresent ann\nabsent bo"
    expect send("teacher", "ABSENT 1 bo") == roll and send("teacher", "COMMIT 1") == paper

    restart_and_sign_in("later")
    expect send("later", "COMMIT 1") == paper and send("later", "ROLL 1") == roll
    expect send("later", "SEEN bo") == "OK 0"
  })
}

test "whatever fails, an ABSENT happens whole or not at all, and a confirmed one is kept" {
  with_server(() => {
    set_up_roll()
    reply = simulate(() => send("teacher", "ABSENT 1 ann,bo"))

    sign_in("later")
    roll = send("later", "ROLL 1")
    was_saved = roll == "OK 2\nabsent ann\nabsent bo"
    expect was_saved or roll == "OK 2\npresent ann\npresent bo"
    if reply.starts_with("OK") { expect was_saved }
    if reply == "ERR down that couldn't be saved" { expect not was_saved }
    for student in ["ann", "bo"] {
      expect send("later", "SEEN {student}")
        == if was_saved { "OK 0" } else { "OK 2\nseen m1 1\nseen m2 1" }
    }

    expect send("later", "GIVE 1 ann") == "OK 0"
    expect send("later", "COMMIT 2").starts_with(if was_saved { "ERR not_ready " } else { "OK" })
  })
}

test "whatever fails, a GIVE happens whole or not at all, and a confirmed one is kept" {
  with_server(() => {
    set_up_roll()
    reply = simulate(() => send("teacher", "GIVE 1 cy"))

    sign_in("later")
    roll = send("later", "ROLL 1")
    was_saved = roll == "OK 3\npresent ann\npresent bo\npresent cy"
    expect was_saved or roll == "OK 2\npresent ann\npresent bo"
    if reply.starts_with("OK") { expect was_saved }
    if reply == "ERR down that couldn't be saved" { expect not was_saved }
    expect send("later", "SEEN cy") == if was_saved { "OK 2\nseen m1 1\nseen m2 1" } else { "OK 0" }
  })
}

test "whatever fails, a SWAP happens whole or not at all, and a confirmed one is kept" {
  with_server(() => {
    set_up_roll()
    expect send("teacher", "QUESTION m3 math easy - 2+2? 4") == "OK 0"
    before = send("teacher", "SHOW 2")
    reply = simulate(() => send("teacher", "SWAP 2 m1 m3"))

    sign_in("later")
    shown = send("later", "SHOW 2")
    if reply.starts_with("OK") { expect shown == reply }
    if reply == "ERR down that couldn't be saved" { expect shown == before }
    if shown != before {
      expect send("later", "SWAP 2 m3 m1").ends_with("\napproved m2 ann\nproblem repeat m1 ann")
    }
  })
}

test "when a GIVE races a commit of the same questions, the student only gets one of them" {
  with_server(() => {
    set_up_roll()
    sign_in("other")
    expect send("other", "GROUP 2 cy").starts_with("OK")
    (given, paper) = simulate(
      only: [],
      () => tasks.all(() => send("teacher", "GIVE 1 cy"), () => send("other", "COMMIT 2")),
    )
    seen = send("teacher", "SEEN cy")
    if given == "OK 0" {
      expect paper.starts_with("ERR not_ready 2 problems") and seen == "OK 2\nseen m1 1\nseen m2 1"
    } else {
      expect given.starts_with("ERR not_ready repeats ") and paper.starts_with("OK")
      expect seen == "OK 2\nseen m1 2\nseen m2 2"
    }
  })
}

// The Classroom stands in for talk.stet and the store, so this checks that they really act alike.
test "the real server agrees with the model, on two connections and through power losses" (
  seed: Int,
) {
  events = model.run_session(seed, steps: 40)
  with_server(() => {
    var restarts = 0
    for connection in ["0", "1"] { sign_in("{restarts}-{connection}") }

    for event in events {
      match event {
        :exchange(connection, request, reply) =>
          expect send("{restarts}-{connection}", request) == with_status(reply)
        :restart => {
          restarts += 1
          restart_and_sign_in("{restarts}-0")
          sign_in("{restarts}-1")
        }
      }
    }
  })
}

fn with_status(reply: Str) -> Text {
  if reply.starts_with("ERR ") { reply } else { "OK {reply.lines().size}\n{reply}".trim_end() }
}
