// Keeps memory for the office and its relays. Anyone can sign up, and no account or listing is ever
// deleted, so strangers are refused well before the store starts to refuse everyone, at 75%.
import error
import serving
import server/saved_state { Tx }
import ./state { State, officer_role }

// The code inside a write can't read the memory in use, so a route asks these two beforehand. If it
// has to know who the caller is, it acts on the answer inside the write, by `is_stranger`.

// Half of the limit. That leaves room for notices and answers, and for the work of picking relays.
pub fn is_full_for_applications() -> Bool { serving.lasts_past(50, 0) }

// A little more, so that those who have applied can still log in once applications are refused.
pub fn is_full_for_applicants_logins() -> Bool { serving.lasts_past(55, 0) }

// Anyone but an officer or an approved relay.
pub fn is_stranger(state: State, tx: Tx) -> Bool {
  tx.role < officer_role
    and state.relays.read(tx.user_id, relay => relay.standing is :approved) != true
}

pub fn no_room() -> error.Error {
  error.new(507, "memory is too full for strangers", code: "memory")
}

// Past 75%, or on a full disk, the store keeps a little room for sign-ins and officers' writes. A
// relay's answer and a step of the job are neither, but a settlement may go untold without them, so
// they ask for that room too. It's small, and doesn't replace refusing strangers early.
pub fn allow_last_room(edit tx: Tx) { tx.allow_when_full() }
