// These tests break each rule about history on purpose, and check that it's the one that objects.
import server/private_rows { Private }
import ../share/acts { Act, Meeting }
import ../share/bargain { Inspection, Side, Stage }
import ./helpers/changes {
  add_line, bad_tires, broken_rule, deal_at, line_by, objection_to_deal, repriced, save, state_with,
}
import ./helpers/samples { bike_terms, dearer_terms }
import ./state { deal_owner }

test "a deal's history is never rewritten" {
  rule = "a deal's history is never rewritten"
  var before = state_with(deal_at(:offered))
  add_line(edit before, line_by(:seller, :said("Hello")))
  bye = line_by(:seller, :said("Bye"))
  expect broken_rule("ann", before, after => add_line(edit after, Event { ..bye, number: 1 }))
    is none
  expect broken_rule("ann", before, after => add_line(edit after, bye)) == rule
  expect broken_rule("ann", before, after => after.events.remove(("1", 0))) == rule
}

// Names the first rule that's broken if this user adds a line, and leaves the deal as it is.
fn objection_to_line(user_id: Str, deal: Deal?, line: Event) -> Text? {
  broken_rule(user_id, state_with(deal), after => add_line(edit after, line))
}

test "a line of history is one side's, in their own name" {
  rule = "a line of history is one side's, in their own name"
  (author, other, side) = each(("ann", "bo", Side.seller), ("bo", "ann", Side.buyer))
  (deal, line) = (deal_at(each(:offered, :dropped(:buyer))), line_by(side, :said("Hello")))
  expect objection_to_line(author, deal, line) is none
  expect objection_to_line(each(other, "cy", ""), deal, line) == rule
  expect objection_to_line(author, none, line) == rule
}

test "a line of history is added at the end, with its real time" {
  rule = "a line of history is added at the end, with its real time"
  (deal, line) = (deal_at(:offered), line_by(:seller, :said("Hello")))
  expect objection_to_line("ann", deal, Event { ..line, number: each(-1, 1) }) == rule
  expect objection_to_line("ann", deal, Event { ..line, at: line.at + 1s }) == rule
  misnumbered = Private(deal_owner, Event { ..line, number: 1 })
  expect broken_rule("ann", state_with(deal), it => it.events.put(("1", 0), misnumbered)) == rule
}

const on_the_porch = Meeting { place: "The porch", at: Moment.epoch() }

test "a history can't tell of a move or a plan that wasn't made" {
  deal = deal_at(:agreed)
  expect objection_to_line(
    "ann",
    deal,
    line_by(:seller, each(:moved(:accept), :planned(on_the_porch))),
  ) == "a line of history says what happened to the deal"
}

test "a history can't tell of one change as another" {
  all_held = Inspection { by: :seller, held: [true, true, true] }
  changes: List<(Stage, Deal, Act)> = [
    (:offered, repriced(:offered, :seller), :moved(:offer(dearer_terms()))),
    (:offered, deal_at(:agreed), :moved(:accept)),
    (:agreed, deal_at(:ticked(all_held)), :moved(:tick(all_held.held))),
    (:ticked(bad_tires), deal_at(:settled(bad_tires, :sale(150))), :moved(:confirm)),
    (:agreed, deal_at(:called_off(:seller)), :moved(:end)),
    (:agreed, Deal { ..deal_at(:agreed), meeting: on_the_porch }, :planned(on_the_porch)),
  ]
  near_misses: List<Act> = [
    :moved(:offer(bike_terms())),
    :moved(:tick(bad_tires.held)),
    :planned(Meeting { ..on_the_porch, place: "The park" }),
  ]
  for (stage, reached, real_act) in changes {
    var later = copy reached
    if real_act is :moved(_) { later.bargain.revision += 1 }
    for act in changes.map(it => it.2) + near_misses {
      broken = broken_rule("ann", state_with(deal_at(stage)), after => {
        save(edit after, "1", later)
        add_line(edit after, line_by(:seller, act))
      })

      if act == real_act {
        expect broken is none
      } else {
        expect broken == "a line of history says what happened to the deal"
      }
    }
  }
}

test "a move can't carry a change that its line doesn't tell of" {
  rule = "a line of history says what happened to the deal"
  expect objection_to_deal("bo", none, Deal { ..deal_at(:offered), meeting: on_the_porch }) == rule
  planned = Deal { ..deal_at(:agreed), meeting: on_the_porch }
  expect objection_to_deal("ann", deal_at(:offered), planned) == rule
  expect objection_to_deal("bo", planned, deal_at(:ticked(bad_tires))) == rule
  expect objection_to_deal("ann", deal_at(:ticked(bad_tires)), deal_at(:agreed)) == rule
}

test "a message or a place doesn't read as blank" {
  (nowhere, is_plan) = (Meeting { ..on_the_porch, place: "\u{200e}" }, each(false, true))
  broken = broken_rule("ann", state_with(deal_at(:agreed)), after => {
    if is_plan {
      save(edit after, "1", Deal { ..deal_at(:agreed), meeting: nowhere })
    }

    add_line(
      edit after,
      line_by(:seller, if is_plan { :planned(nowhere) } else { :said("\u{200e}") }),
    )
  })

  expect broken == "a message or a place doesn't read as blank"
}

test "each change to a deal is in its history" {
  has_message = each(false, true)
  broken = broken_rule("ann", state_with(deal_at(:agreed)), after => {
    save(edit after, "1", Deal { ..deal_at(:agreed), meeting: on_the_porch })
    if has_message { add_line(edit after, line_by(:seller, :said("Hello"))) }
  })

  expect broken == "each change to a deal is in its history"
}

test "a side sends only so much in a deal in a day" {
  (count, sender) = (each(99, 100), each(Side.all))
  var before = state_with(deal_at(:offered))
  hello = line_by(:seller, :said("Hello"))
  for number in 0..count { add_line(edit before, Event { ..hello, number, by: sender }) }
  broken =
    broken_rule("ann", before, after => add_line(edit after, Event { ..hello, number: count }))
  if count == 100 and sender is :seller {
    expect broken == "a side sends only so much in a deal in a day"
  } else {
    expect broken is none
  }
}
