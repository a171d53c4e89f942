// The box that sends a seller's counter to their other buyers too, and the report of who got it.
import icons { Icon }
import ../../share/terms { Terms }
import ../../src/other_buyers { Obstacle, Report }
import ./format { dollars }

pub view OtherBuyersBox(count: Int, edit is_ticked: Bool) {
  <div>
    <label>
      // A tick that the page had stored would come back when the form is next opened.
      <input
        type="checkbox"
        aria-describedby="other-buyers-hint"
        data-never-store=""
        checked={edit @is_ticked}
      />
      "Send this to my {count.with_noun("other buyer", "other buyers")} too"
    </label>
    <small id="other-buyers-hint" class="muted">
      "Their deals get this price, the listed claims' deductions and the walk-away point. Each keeps its own added claims, with their deductions."
    </small>
  </div>
}

pub view ReportCard(report: Report, on_table: Terms, on.dismiss) {
  // On a phone, the button that sent the counter was a screen or more below this.
  task show {
    restart on report

    Window.focus("counter-report")
  }

  sent = report.deliveries.filter(it => it.obstacle is none)
  counter: Str = if report.terms == on_table { "counter" } else { "earlier counter" }

  <div id="counter-report" class="card stack report" role="status" tabindex="-1">
    <h2>"Your {counter} of {dollars(report.terms.price)}"</h2>
    if report.deliveries.is_empty() {
      <p>"It went to this deal alone, since no other was still on offer."</p>
    }
    if not sent.is_empty() {
      <h3>"Also sent to"</h3>
      <ul class="claims">
        for delivery in sent {
          <li><Icon name={icons.check}/><b>{delivery.buyer_name}</b></li>
        }
      </ul>
    }
    if sent.size < report.deliveries.size {
      <h3>"Not sent to"</h3>
      <ul class="claims unsent">
        for delivery in report.deliveries {
          obstacle = delivery.obstacle else continue
          <li>
            <Icon name={icons.x}/><div><b>{delivery.buyer_name}</b><p>{reason(obstacle)}</p></div>
          </li>
        }
      </ul>
    }
    <div class="row actions"><button on.click={on.dismiss()}>"Dismiss"</button></div>
  </div>
}

fn reason(obstacle: Obstacle) -> Text {
  match obstacle {
    :higher_offer(price) => "They have offered {dollars(price)}, which is higher."
    :other_claims => "Their deal has different listed claims, since the listing was edited."
    :same_terms => "Those terms are already on offer."
    :daily_limit(limit) => "You can send up to {limit} counters in one deal in any 24 hours."
  }
}
