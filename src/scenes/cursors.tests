// Which lines close a connection's cursor. replacement.tests has the rest of what a cursor does.
import server/scenarios { write_bytes }
import ../main { send, set_up_class, with_server }

with scenarios

test "after a malformed REPLACE, TAKE doesn't change the draft that was browsed before" {
  with_server(() => {
    set_up_class()
    shown = send("teacher", "DRAFT ann math=1 easy=1")
    expect send("teacher", "REPLACE 1 m1").contains("\noffer 1\n")
    expect send("teacher", "REPLACE 1").starts_with("ERR bad ")
    expect send("teacher", "TAKE 1").starts_with("ERR missing ")
    expect send("teacher", "SHOW 1") == shown
  })
}

// What follows a line's first word.
type Ending = nothing | draft | lost_question | open_quote | stray_quote | bytes(List<u8>)

fn Ending.spelling(self) -> List<u8> {
  match self {
    :nothing => []
    :draft => concat(["\t1"])
    :lost_question => concat([" 1 lost"])
    :open_quote => concat([` 1 "m1`])
    :stray_quote => concat([" 1 m1's m2's"])
    :bytes(rest) => concat([" 9 ", rest.filter(c => c != '\n')])
  }
}

test "a refused line closes the cursor just when its first word is REPLACE" (
  endings: List<Ending>,
) {
  replaces: List<Text> = ["REPLACE", " \treplace", `"Replace"`, "'REPLACE'"]
  others: List<Text> = ["REPLACED", "REPLAC", `"REPLACE 1"`, `REPLACE"`, "X REPLACE"]
  with_server(() => {
    set_up_class()
    expect send("teacher", "DRAFT ann math=1 easy=1").starts_with("OK")
    for ending in endings.first_items(4) {
      for start in replaces + others {
        expect send("teacher", "REPLACE 1 m1").starts_with("OK")
        line = concat([start, ending.spelling(), "\n"])
        expect write_bytes("teacher", line, 10s).bytes().starts_with("ERR ")
        expect send("teacher", "NEXT")
          == if replaces.has(start) {
            "ERR missing there's no cursor, so begin with REPLACE"
          } else {
            "OK 1\nend"
          }
      }
    }
  })
}
