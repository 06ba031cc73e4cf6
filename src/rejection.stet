// Why a request was rejected. The client gets "ERR", the reason's name and the detail.
pub data Rejection { reason: Reason, detail: Text }

pub type Reason =
  | unknown    // There's no such command.
  | bad        // The arguments are malformed or out of range.
  | missing    // Nothing has that name or number.
  | exists     // The name or the wording is in use.
  | in_use     // An open draft relies on it.
  | short      // The bank can't supply what was asked for.
  | gave_up    // The search ran out of steps, so it isn't known whether the bank can.
  | not_ready  // The draft or the paper has problems that the teacher has to settle first.
  | stale      // The draft or the bank has changed since the cursor read it.
  | full       // One of the server's limits has been reached.

pub fn Rejection.new(reason: Reason, take detail: Text) -> Rejection {
  Rejection { reason, detail }
}
