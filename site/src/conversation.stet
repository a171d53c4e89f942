// A deal's history, with its messages and its plan to meet.
import calls
import icons { Icon }
import locale
import widgets/relative_time { RelativeTime }
import ../../share/acts { Move }
import ../../src/deal_pages { HistoryLine, MyDeal }
import ../../src/history
import ./format { dollars }
import ./layout { Field }

pub view Conversation(deal: MyDeal) {
  <div class="card stack">
    <h2>"Between you two"</h2>
    <div class="history" role="log" tabindex="0" aria-label="History">
      <ol>
        for line in deal.history { <HistoryRow other_name={deal.other_name} line={line}/> }
      </ol>
    </div>
    <form
      class="compose"
      key={deal.id}
      on.submit={
        await Server.history.say(deal.id, form)
        form.reset()
      }
    >
      <div>
        <input
          name="text"
          aria-label="Message"
          placeholder="Write to {deal.other_name}"
          autocomplete="off"
        />
      </div>
      <button>"Send"</button>
    </form>
  </div>
}

view HistoryRow(other_name: Str, line: HistoryLine) {
  who: Str = if line.is_mine { "You" } else { other_name }

  <li class.message={line.act is :said(_)} class.mine={line.is_mine}>
    <p>
      match line.act {
        :said(text) => {
          <span class="sr-only">"{who}: "</span>
          {text}
        }
        :moved(move) => "{who} {describe(move)}"
        :planned(
          meeting
        ) => "{who} set the meeting for {locale.date_time(meeting.at)}: {meeting.place}"
      }
    </p>
    <small class="muted"><RelativeTime at={line.at} is_past={true}/></small>
  </li>
}

fn describe(move: Move) -> Text {
  match move {
    :offer(terms) => "proposed {dollars(terms.price)}, with {dollars(terms.all_deductions().sum())} in possible deductions"
    :accept => "accepted the terms"
    :tick(held) => "ticked {held.count(it => it)} of {held.size} as held"
    :confirm => "confirmed the ticks"
    :end => "ended the deal"
  }
}

pub view MeetingCard(deal: MyDeal) {
  var is_changing = false

  <div class="card stack">
    <h2>"Where and when"</h2>
    if deal.meeting is some(meeting) {
      <ul class="claims plan">
        <li>
          <Icon name={icons.calendar_clock}/>
          <b>{locale.date_time(meeting.at, date_style: :full)}</b>
        </li>
        <li><Icon name={icons.map_pin}/>{meeting.place}</li>
      </ul>
    }
    if deal.meeting is none or @is_changing {
      <PlanForm deal={deal} on.close={@is_changing = false}/>
    } else {
      <div><button on.click={@is_changing = true}>"Change the plan"</button></div>
    }
  </div>
}

view PlanForm(deal: MyDeal, on.close) {
  live decision = calls.deciding_on(deal.meeting)

  <form
    key={deal.id}
    on.submit={
      await Server.history.plan(deal.id, @decision.seen, form)
      on.close()
    }
  >
    <Field label="Where" name="place" value={deal.meeting?.place else ""} autocomplete="off"/>
    <Field label="When" name="at" type="datetime-local" required/>
    <div class="row">
      <button>"Set the meeting"</button>
      if deal.meeting is not none {
        <button type="button" class="ghost" on.click={on.close()}>"Keep the plan"</button>
      }
    </div>
  </form>
}
