// Runs the real main on a simulated network, disk and clock, for the tests in scenes/.
import server/scenarios { power_loss, start, write_bytes }
import ./helpers

with scenarios

pub const token = "0123456789abcdef0123456789abcdef"

pub fn with_server(scenario: fn()) { with_token(token, scenario) }

pub fn with_token(chosen: Str, scenario: fn()) {
  scenarios.run(main, settings: ["--listen", "127.0.0.1:8090", "TEACHER_TOKEN={chosen}"], scenario)
}

// This is for a test that starts the server by itself.
pub fn without_server(scenario: fn()) { scenarios.run(main, autostart: false, scenario) }

// Sends a request on the named connection, which stays open. Returns the reply, which is empty if
// there wasn't one.
pub fn send(connection: Str, request: Str) -> Text {
  write_bytes(connection, "{request}\n", 10s).bytes().utf8_lossy().trim_end()
}

pub fn sign_in(connection: Str) { expect send(connection, "AUTH {token}") == "OK 0" }

// Sends requests that all have to succeed.
pub fn send_all(connection: Str, requests: [Str]) {
  for request in requests { expect send(connection, request).starts_with("OK") }
}

// Sends requests that all have to succeed, and to have nothing to say.
pub fn load(connection: Str, requests: [Str]) {
  for request in requests { expect send(connection, request) == "OK 0" }
}

pub fn load_example_bank(connection: Str) {
  load(connection, helpers.example_bank.lines().map(line => line[..]))
}

// The power fails, which closes every connection, and the server starts again.
pub fn restart_and_sign_in(connection: Str) {
  power_loss()
  start([])
  sign_in(connection)
}

// Ann and Bo, and two questions in one topic.
pub fn set_up_class() {
  sign_in("teacher")
  load("teacher", [
    "STUDENT ann",
    "STUDENT bo",
    "QUESTION m1 math easy - 1+1? 2",
    "QUESTION m2 math hard - 17*19? 323",
  ])
}

// Ann and Bo have had test 1 with both questions, and draft 2 has them again, approved for Ann.
pub fn set_up_roll() {
  set_up_class()
  send_all("teacher", [
    "STUDENT cy",
    "DRAFT ann,bo math=2",
    "COMMIT 1",
    "DRAFT ann math=2",
    "APPROVE 2 m1,m2 ann",
  ])
}
