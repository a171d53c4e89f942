// Mail that tells someone when the other side has acted. It has no amounts, places or messages.
import error
import json { Json }
import smtp
import server/backend { Tx, User }
import server/jobs
import server/mail
import ../share/acts { Act, Meeting }
import ../share/inline_text { inlined, InlineText }
import ./mail_settings { Mailer }
import ./state { database, State }

export query is_on(user: User, db: State) -> Bool { db.wants_mail.get(user.id) else true }

export mutation set_on(user: User, edit db: State, is_wanted: Bool) {
  db.wants_mail.put(user.id, is_wanted)
}

// Gives none for what isn't worth a mail. A follow-up comes soon after the same person's last act.
pub table subject_for(act: Act, is_follow_up: Bool, old_plan: Meeting?) -> Str? {
  :planned(plan)                       | _     | _ => subject_for_plan(old_plan, plan)
  :moved(:accept)                      | _     | _ => "Your offer was accepted"
  :moved(:end)                         | _     | _ => "A deal has ended"
  :moved(:tick(_)) or :moved(:confirm) | _     | _ => none  // The two are standing together.
  _                                    | true  | _ => none
  :moved(:offer(_))                    | false | _ => "You have an offer"
  :said(_)                             | false | _ => "You have a message"
}

fn subject_for_plan(old_plan: Meeting?, plan: Meeting) -> Literal? {
  if old_plan is none { return "A meeting has been set" }
  if old_plan == plan { none } else { "The meeting has changed" }
}

pub data Notice { member_id: Text, deal_id: Text, title: Text, subject: Text }

pub Notice is Json { is_saved = true }

data Notices {}

Notices is jobs.Queue {
  name = "deal notices"
  Value = Notice
}

pub fn add(db: State, edit tx: Tx, notice: Notice) {
  if db.wants_mail.get(notice.member_id) != false { queue(edit tx, notice) }
}

fn queue(edit tx: Tx, notice: Notice) { Notices {}.add(edit tx, notice.member_id, notice) }

// Sends the notices until the server stops. If it has no mail settings, they're dropped.
pub fn send_all() {
  Notices {}.run_calls(database, :one_peer, job => {
    (mailer, site_url) = (mail_settings.mailer(), mail_settings.site_url()) catch _ { return }
    send(mailer, site_url, job)
  })
}

fn send(mailer: Mailer, site_url: Href, job: jobs.Job<Notice>) {
  notice = job.value
  member = database.members().get(notice.member_id) else return
  if member.disabled { return }
  address =
    smtp.Address.parse_international(member.name) else fail jobs.give_up(error.other("bad address"))

  link: Href = "{site_url}/deals/{notice.deal_id}"
  message = smtp.Mail {
    sender: smtp.Mailbox { name: "As Described", address: mailer.sender },
    to: [smtp.Mailbox { name: "", address }],
    subject: notice.subject,
    text: body(notice.subject, inlined(notice.title), link),
  }

  with mail.Transport = mailer.relay {
    jobs.require_sent(mail.try_send(job.idempotency_key, message))
  }
}

fn body(subject: Str, title: InlineText, link: Href) -> Text {
  "{subject}: {title}\n\n{link}\n\nYou can turn these off in your account.\n"
}
