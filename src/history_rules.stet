// The rules about a deal's history, which `State.rules` applies to every change. They mustn't call
// moves.stet or history.stet, so that a slip there breaks a rule here.
import server/private_rows { Reader }
import server/saved_state { Tx }
import ../share/blanks { reads_as_blank }
import ./limits
import ./state { Deal, Event, State }

pub fn keep_history(before: State, after: State, reader: Reader, edit tx: Tx) {
  is_unedited = after.events.all_old_rows(before.events, _ => false)
  kept_history = tx.keeps_rule("a deal's history is never rewritten", is_unedited)
  proved require kept_history

  is_by_its_author = all_new_lines(before, after, reader, line => line.is_by(tx.user_id))
  kept_author =
    tx.keeps_rule("a line of history is one side's, in their own name", is_by_its_author)
  proved require kept_author

  is_latest = all_new_lines(before, after, reader, line => line.is_latest(tx.now))
  kept_order = tx.keeps_rule("a line of history is added at the end, with its real time", is_latest)
  proved require kept_order

  is_truthful = all_new_lines(before, after, reader, line => line.says_what_happened())
  kept_truth = tx.keeps_rule("a line of history says what happened to the deal", is_truthful)
  proved require kept_truth

  has_no_blanks = all_new_lines(before, after, reader, line => line.has_no_blank_text())
  kept_no_blanks = tx.keeps_rule("a message or a place doesn't read as blank", has_no_blanks)
  proved require kept_no_blanks

  has_allowance_left = all_new_lines(before, after, reader, line => line.is_within_limit(before))
  kept_allowance = tx.keeps_rule("a side sends only so much in a deal in a day", has_allowance_left)
  proved require kept_allowance

  is_recorded = after.deals.all_changes(before.deals, (id, _, _) => {
    after.events.get((id, before.events.count_under(id)))?.read(reader) is some(line)
      and line.act is not :said(_)
  })

  kept_record = tx.keeps_rule("each change to a deal is in its history", is_recorded)
  proved require kept_record
}

// One line that a change adds to a deal's history. `earlier` is none if that change began the deal.
data NewLine {
  deal_id: Text,
  event: Event,
  position: Int,
  lines_before: Int,
  earlier: Deal?,
  later: Deal,
}

// Whether every line that's added to a history follows `rule`. One with no deal breaks all of them.
fn all_new_lines(before: State, after: State, reader: Reader, rule: fn(NewLine) -> Bool) -> Bool {
  after.events.all_changes(before.events, (key, _, new_row) => {
    (id, position) = key
    event = new_row?.read(reader) else return false
    later = after.deals.get(id)?.read(reader) else return false
    earlier = before.deals.get(id)?.read(reader)
    rule(NewLine {
      deal_id: id,
      event,
      position,
      lines_before: before.events.count_under(id),
      earlier,
      later,
    })
  })
}

fn NewLine.is_by(self, user_id: Str) -> Bool {
  match @event.by {
    :buyer => user_id == @later.buyer_id
    :seller => user_id == @later.seller_id
  }
}

fn NewLine.is_latest(self, now: Moment) -> Bool {
  @position == @lines_before and @event.number == @position and @event.at == now
}

fn NewLine.says_what_happened(self) -> Bool {
  now = @later.bargain
  has_moved = @earlier?.bargain.revision != now.revision
  if has_moved != (@event.act is :moved(_)) { return false }
  keeps_plan = if @earlier is some(was) {
    @later.meeting == was.meeting
  } else {
    @later.meeting is none
  }

  if has_moved and not keeps_plan { return false }
  match @event.act {
    :moved(:offer(terms)) => now.stage is :offered and now.offer.terms == terms
    :moved(:accept) => now.stage is :agreed and @earlier?.bargain.stage is some(:offered)
    :moved(:tick(held)) => now.stage is :ticked(inspection) and inspection.held == held
    :moved(:confirm) => now.stage is :settled(_, _)
    :moved(:end) => now.stage is :dropped(_) | :called_off(_)
    :planned(meeting) => now.stage is :agreed | :ticked(_) and @later.meeting == meeting
    :said(_) => true
  }
}

fn NewLine.has_no_blank_text(self) -> Bool {
  match @event.act {
    :said(text) => not reads_as_blank(text)
    :planned(meeting) => not reads_as_blank(meeting.place)
    :moved(_) => true
  }
}

fn NewLine.is_within_limit(self, before: State) -> Bool {
  allowance = limits.allowance_for(@event) else return true
  limits.counted_lines(before, @deal_id, @event.by, allowance, @event.at).size < allowance.limit
}
