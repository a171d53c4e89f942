// A deal's history, which has its moves, its messages and its plans to meet.
import calls { Seen }
import server/backend { Tx, User }
import server/private_rows { Private }
import ../share/acts { Act, Meeting, Message }
import ./access
import ./state { Deal, deal_owner, Event, State }

// The two sides can still write to each other once their deal is over.
export mutation say(user: User, edit db: State, edit tx: Tx, id: Text, text: Message) {
  record(user, edit db, edit tx, id, :said(text))
}

// Where and when they meet isn't one of the terms, so either side may change it.
export mutation plan(
  user: User,
  edit db: State,
  edit tx: Tx,
  id: Text,
  seen: Seen<Meeting?>,
  meeting: Meeting,
) {
  deal = access.deal(db, user, id)
  if not deal.bargain.stage.is_meeting() {
    fail calls.invalid("You can only plan a meeting for a deal that's accepted and isn't over.")
  }

  if meeting.at < tx.now {
    fail calls.invalid("That time has already passed.", field: "at")
  }

  seen.check_unchanged(
    deal.meeting,
    message: "The plan has changed since you saw it. Please look again.",
  )

  db.deals.put(id, Private(deal_owner, Deal { ..deal, meeting }))
  record(user, edit db, edit tx, id, :planned(meeting))
}

pub fn record(user: User, edit db: State, edit tx: Tx, id: Str, act: Act) {
  deal = access.deal(db, user, id)
  number = db.events.count_under(id)
  happened = Event { number, by: access.side(user, deal), at: tx.now, act }
  db.events.insert((id, number), Private(deal_owner, happened))
}
