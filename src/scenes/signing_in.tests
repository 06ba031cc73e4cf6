// Who can sign in, and what a stranger can do.
import shlex
import server/scenarios { write_bytes }
import ../main {
  send, send_all, set_up_class, sign_in, token, with_server, with_token, without_server,
}

with scenarios

test "without the token, nothing is read or changed" {
  with_server(() => {
    first_line = each("STUDENTS", "STUDENT eve", "AUTH", "AUTH wrong", "AUTH {token}0", "")
    reply = write_bytes("stranger", "{first_line}\nAUTH {token}\nSTUDENT eve\n", 1s)
    expect reply.bytes() == "ERR auth begin with AUTH and the teacher's token\n"
    expect reply.is_closed()

    sign_in("teacher")
    expect send("teacher", "STUDENTS") == "OK 0"
  })
}

test "a stranger gets the same refusal for every request, while the teacher is signed in" {
  with_server(() => {
    set_up_class()
    send_all("teacher", ["DRAFT ann math=1 easy=1", "COMMIT 1", "DRAFT bo math=2"])

    views: List<Text> = ["STUDENTS", "READ m1", "DRAFTS", "TESTS", "SEEN bo", "ROLL 1"]
    before = views.map(request => send("teacher", request))
    near_misses: List<Text> = [
      "AUTH {token[..31]}",
      "AUTH {token[1..]}",
      "AUTH {token.upper_ascii()}",
      "AUTH {token} {token}",
      "AUTH teacher",
      `AUTH ""`,
      "PAPER {token}",
      "{token}",
    ]
    requests: List<Text> = [
      "PAPER 1", "PAPER 9", "COMMIT 2", "ABANDON 2", "GIVEAWAY m1 m2", "HELP", "QUIT",
      "GIVE 1 bo", "ABSENT 1 ann", "GROUP 2 ann", "SWAP 2 m1 m2",
    ]
    for at, first_line in near_misses + requests + views {
      reply = write_bytes("stranger {at}", "{first_line}\nPAPER 1\nCOMMIT 2\n", 1s)
      expect reply.bytes() == "ERR auth begin with AUTH and the teacher's token\n"
      expect reply.is_closed()
    }

    expect views.map(request => send("teacher", request)) == before
  })
}

test "the teacher can sign in with a passphrase, or with the longest token" {
  chosen = each("correct horse battery staple", "“Ann’s horse” and ‘Bo’", "x".repeat(16_384))
  with_token(chosen, () => {
    expect send("teacher", "AUTH {chosen}") == "OK 0"
    expect send("teacher", "STUDENTS") == "OK 0"
  })
}

test "AUTH ignores its own case, and the spaces around the token" {
  with_server(() => {
    expect send("teacher", each("auth {token}", "  AUTH \t {token} \r")) == "OK 0"
  })
}

test "the server needs a token of 16 bytes, however few characters that is" {
  (too_short, enough) = each(("abcdefghijklmno", "abcdefghijklmnop"), ("éééééééa", "éééééééé"))
  without_server(() => {
    refused = scenarios.start_command("TEACHER_TOKEN={too_short} --listen 127.0.0.1:8090")
    expect refused.wait_for_exit(1s) == 2

    started = scenarios.start_command("TEACHER_TOKEN={enough} --listen 127.0.0.1:8090")
    expect started.wait_for_exit(1s) is none
    expect send("teacher", "AUTH {enough}") == "OK 0"
  })
}

// A part of a token. Spaces and quotes have a meaning in other requests.
type Piece = letters(u8) | space | tab | quote | apostrophe | backslash | other(Char)

fn Piece.spelling(self) -> Text {
  match self {
    :letters(count) => "x".repeat(Int(count) * 8)
    :space => " "
    :tab => "\t"
    :quote => `"`
    :apostrophe => "'"
    :backslash => `\`
    :other(char) => "{char}"
  }
}

test "whatever token the server starts with is long enough and signs in, and a near miss doesn't" (
  pieces: List<Piece>,
) {
  chosen = pieces.map(piece => piece.spelling()).join("")
  without_server(() => {
    server = scenarios.start_command("TEACHER_TOKEN={shlex.quote(chosen)} --listen 127.0.0.1:8090")
    if server.wait_for_exit(1s) is some(code) {
      expect code == 2
      return
    }

    expect chosen.trim().size >= 16
    expect send("teacher", "AUTH {chosen}") == "OK 0"
    for at, guess in ["{chosen} x", "x {chosen}", `"` + chosen + `"`] {
      expect send("stranger {at}", "AUTH {guess}").starts_with("ERR auth ")
    }
  })
}
