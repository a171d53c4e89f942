// A deal's history, which has its moves, its messages and its plans to meet.
import calls { Seen }
import server/backend { Tx, User }
import server/private_rows { Private }
import ../share/acts { Act, Meeting }
import ../share/bargain { Side }
import ../share/blanks { NewMessage, reads_as_blank }
import ./access
import ./deal_mail { Notice }
import ./limits { Allowance }
import ./state { Deal, deal_owner, Event, State }

const follow_up_time = 15m

// The two sides can still write to each other once their deal is over.
export mutation say(user: User, edit db: State, edit tx: Tx, id: Text, text: NewMessage) {
  claim succeeds
    == ((old db).deal(id) is some(deal)
      and (user.id == deal.buyer_id or user.id == deal.seller_id)
      and used(old db, user, old tx.now, id, :messages) < 100)
  claim if succeeds { has_added(old db, db, user, old tx.now, id, :said(text)) }

  record(user, edit db, edit tx, id, :said(text))
}

// Where and when they meet isn't one of the terms, so either side may change it.
export mutation plan(
  user: User,
  edit db: State,
  edit tx: Tx,
  id: Text,
  seen: Seen<Meeting?>,
  meeting: Meeting,
) {
  claim succeeds
    == ((old db).deal(id) is some(earlier)
      and (user.id == earlier.buyer_id or user.id == earlier.seller_id)
      and earlier.bargain.stage is :agreed | :ticked(_)
      and earlier.meeting == seen.value
      and not reads_as_blank(meeting.place)
      and meeting.at >= old tx.now
      and used(old db, user, old tx.now, id, :plans) < 10)

  claim if succeeds and (old db).deal(id) is some(earlier) {
    identical(db.deal(id), some(Deal { ..earlier, meeting }))
  }

  // Nobody is left to turn up at the old place or time.
  claim if succeeds and (old db).deal(id) is some(earlier) and earlier.meeting != meeting {
    other_id = if user.id == earlier.buyer_id { earlier.seller_id } else { earlier.buyer_id }
    db.wants_mail.row(other_id) == false or any deal_mail.queue(_, notice) returned _ {
      notice.member_id == other_id and notice.deal_id == id
    }
  }

  deal = access.deal(db, user, id)
  if not deal.bargain.stage.is_meeting() {
    fail calls.invalid("You can only plan a meeting for a deal that's accepted and isn't over.")
  }

  blanks.check_meeting(meeting)
  if meeting.at < tx.now {
    fail calls.invalid("That time has already passed.", field: "at")
  }

  seen.check_unchanged(
    deal.meeting,
    message: "The plan has changed since you saw it. Please look again.",
  )

  // This comes first, since its mail depends on the plan that's being replaced.
  record(user, edit db, edit tx, id, :planned(meeting))
  db.deals.put(id, Private(deal_owner, Deal { ..deal, meeting }))
}

// Adds to a deal's history, and tells the other side if that's worth a mail. It fails if that would
// be one too many for the day.
pub fn record(user: User, edit db: State, edit tx: Tx, id: Str, act: Act) {
  claim identical(db, State { ..old db, events: db.events })
  claim if succeeds { has_added(old db, db, user, old tx.now, id, act) }
  claim if access.find_deal(old db, user, id) is some(own) {
    sent = Event {
      number: (old db).events.count_under(id),
      by: access.side(user, own),
      at: old tx.now,
      act,
    }

    fails
      == (limits.allowance_for(sent) is some(allowance)
        and used(old db, user, old tx.now, id, allowance) >= allowance.limit)
  }

  deal = access.deal(db, user, id)
  side = access.side(user, deal)
  line = Event { number: db.events.count_under(id), by: side, at: tx.now, act }
  limits.check_allowance(db, id, line)
  is_follow_up = access.latest_events(db, user, id, 1)
    .any(it => it.by == side and tx.now - it.at < follow_up_time)
  if deal_mail.subject_for(act, is_follow_up, deal.meeting) is some(subject) {
    member_id = deal.id_of(side.other())
    deal_mail.add(db, edit tx, Notice { member_id, deal_id: id, title: deal.item.title, subject })
  }

  db.events.insert((id, line.number), Private(deal_owner, line))
}

// How much of an allowance this user has used in one of their deals.
pub spec fn used(db: State, user: User, now: Moment, id: Str, allowance: Allowance) -> Int {
  claim if result > 0 { db.events.count_under(id) > 0 }

  side: Side = if db.deal(id)?.buyer_id == user.id { :buyer } else { :seller }
  keys = limits.counted_lines(db, id, side, allowance, now)
  prove if keys.size > 0 { db.events.row(keys[0]) is not none }
  keys.size
}

// Whether the histories differ by just this line, at the end of this deal's.
pub spec fn has_added(
  before: State,
  after: State,
  user: User,
  at: Moment,
  id: Str,
  act: Act,
) -> Bool {
  number = before.events.count_under(id)
  after.events.differs_only_at(before.events, (id, number))
    and before.events.row((id, number)) is none
    and after.deal(id) is some(deal)
    and after.event(id, number) is some(added)
    and identical(added, Event { number, by: access.side(user, deal), at, act })
}
