// Proves that a call about someone else's deal says nothing of it, not even whether it exists.
// Nothing runs this code. access.tests looks for leaks in the server's other replies.
import calls { CallError, Seen }
import server/backend { Tx, User }
import ../share/acts { Meeting }
import ../share/bargain { Bargain }
import ../share/blanks { NewMessage }
import ../share/terms { Terms, Ticks }
import ./deal_pages
import ./deals
import ./history
import ./other_buyers
import ./state { State }

// Each export that takes a deal's id, with its other arguments. Add a case for each new one.
pub type DealCall =
  | open
  | counter(seen: Seen<Bargain>, terms: Terms)
  | counter_all(seen: Seen<Bargain>, terms: Terms)
  | accept(seen: Seen<Bargain>)
  | tick(seen: Seen<Bargain>, held: Ticks)
  | confirm(seen: Seen<Bargain>)
  | end(seen: Seen<Bargain>)
  | say(text: NewMessage)
  | plan(seen: Seen<Meeting?>, meeting: Meeting)

fn send(user: User, edit db: State, edit tx: Tx, id: Text, call: DealCall) {
  match call {
    :open => _ = deal_pages.one(user, db, id)
    :counter(seen, terms) => deals.counter(user, edit db, edit tx, id, seen, terms)
    :counter_all(seen, terms) =>
      _ = other_buyers.counter_all(user, edit db, edit tx, id, seen, terms)
    :accept(seen) => deals.accept(user, edit db, edit tx, id, seen)
    :tick(seen, held) => deals.tick(user, edit db, edit tx, id, seen, held)
    :confirm(seen) => deals.confirm(user, edit db, edit tx, id, seen)
    :end(seen) => deals.end(user, edit db, edit tx, id, seen)
    :say(text) => history.say(user, edit db, edit tx, id, text)
    :plan(seen, meeting) => history.plan(user, edit db, edit tx, id, seen, meeting)
  }
}

// The refusal is the same whatever is saved, whatever they've guessed, and whatever their role.
pub fn outsider_gets_one_refusal(
  user: User,
  edit db: State,
  edit tx: Tx,
  id: Text,
  call: DealCall,
) -> ProofOnly<Bool> fails nothing {
  claim result

  spec is_side =
    db.deal(id) is some(deal) and (user.id == deal.buyer_id or user.id == deal.seller_id)
  expected = calls.not_found("That isn't one of your deals.")
  send(user, edit db, edit tx, id, call) catch refusal {
    return proof_only(is_side or (refusal is CallError(sent) and identical(sent, expected)))
  }

  proof_only(is_side)
}
