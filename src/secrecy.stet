// Proves that players aren't told about a break that no patrol has found. Each proof compares two
// drills that differ only in such breaks. Nothing calls this code.
import server/http { SignedIn }
import server/saved_state { Tx }
import ./drills
import ./grid { Grid }
import ./network { PlaceId, SwitchId }
import ./orders { NewJob }
import ./state { State }

type Answer<T, E> = accepted(T) | refused(E)

inline fn answer_to<T, E>(request: fn() -> T fails E) -> Answer<T, E> {
  :accepted(request() catch refusal { return :refused(refusal) })
}

// A visit gets the same board, or the same refusal.
pub fn board_hides_breaks(
  one: State,
  other: State,
  now: Moment,
  caller: SignedIn<Text>,
  id: Str,
) -> ProofOnly<Bool> fails nothing {
  proved require one.looks_like(other, id, now)
  claim result

  answer = answer_to(() => drills.board_in(one, now, caller, id))
  other_answer = answer_to(() => drills.board_in(other, now, caller, id))
  proof_only(identical(answer, other_answer))
}

// So does a request for the debrief.
pub fn debrief_hides_breaks(
  one: State,
  other: State,
  now: Moment,
  caller: SignedIn<Text>,
  id: Str,
) -> ProofOnly<Bool> fails nothing {
  proved require one.looks_like(other, id, now)
  claim result

  answer = answer_to(() => drills.debrief_in(one, now, caller, id))
  other_answer = answer_to(() => drills.debrief_in(other, now, caller, id))
  proof_only(identical(answer, other_answer))
}

// An order gets the same id, or the same refusal.
pub fn order_hides_breaks(
  edit one: State,
  edit other: State,
  tx: Tx,
  caller: SignedIn<Text>,
  id: Str,
  new: NewJob,
) -> ProofOnly<Bool> fails nothing {
  proved require one.looks_like(other, id, tx.now)
  claim result

  answer = answer_to(() => orders.order_in(edit one, tx, caller, id, new))
  other_answer = answer_to(() => orders.order_in(edit other, tx, caller, id, new))
  proof_only(identical(answer, other_answer))
}

pub fn cancel_hides_breaks(
  edit one: State,
  edit other: State,
  tx: Tx,
  caller: SignedIn<Text>,
  id: Str,
  job: Int,
) -> ProofOnly<Bool> fails nothing {
  proved require one.looks_like(other, id, tx.now)
  claim result

  answer = answer_to(() => orders.cancel_in(edit one, tx, caller, id, job))
  other_answer = answer_to(() => orders.cancel_in(edit other, tx, caller, id, job))
  proof_only(identical(answer, other_answer))
}

// Nor is a close refused because of a hidden break. One that goes ahead may then blow a fuse, which
// is one of the game's clues.
pub fn refused_close_hides_breaks(
  edit one: Grid,
  edit other: Grid,
  switch: SwitchId,
  held: [PlaceId],
) -> Bool fails nothing {
  proved require one.looks_like(other)
  claim result

  answer = answer_to(() => { _ = one.close(switch, held) })
  other_answer = answer_to(() => { _ = other.close(switch, held) })
  answer == other_answer
}
