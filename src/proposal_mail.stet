// Mails a caretaker when there's a day to confirm, or a confirmed tanker is off, since they may go
// days without opening the app.
import error
import json { Json }
import smtp
import time
import server/backend { Tx }
import server/jobs
import server/mail
import ../share/chennai
import ../share/tankers { Terms }
import ../share/words
import ./access { Permit }
import ./mail_settings { Mailer }
import ./state { Proposal, database }

data Notice { building_id: Text, building_name: Text, day: time.Date, litres: Int }
Notice is Json { is_saved = true }

// A job's owner is its tanker, so that news of one never drops another's.
data Notices {}

Notices is jobs.Queue {
  name = "proposal_notices"
  Value = Notice
}

// These have a queue of their own, so that a later proposal can't cancel them.
data CallOffs {}

CallOffs is jobs.Queue {
  name = "call_off_notices"
  Value = Notice
}

fn notice_of(permit: Permit, terms: Terms) -> Notice {
  Notice {
    building_id: permit.id,
    building_name: permit.building.details.name,
    day: terms.day,
    litres: terms.litres,
  }
}

pub fn announce(edit tx: Tx, permit: Permit, tanker_id: Str, terms: Terms) {
  cancel(edit tx, tanker_id)
  Notices {}.add(edit tx, tanker_id, notice_of(permit, terms))
}

// Drops a proposal's mail that's still waiting to go, as it would be while the relay is down.
pub fn cancel(edit tx: Tx, tanker_id: Str) { Notices {}.remove_for(edit tx, tanker_id) }

// Says that an open proposal's tanker isn't coming, if its caretaker is expecting it.
pub fn call_off(edit tx: Tx, permit: Permit, proposal: Proposal) {
  if proposal.is_expected() and proposal.terms.day >= chennai.day(tx.now) {
    CallOffs {}.add(edit tx, permit.id, notice_of(permit, proposal.terms))
  }
}

// These two send mail until the server stops.
pub fn send_proposals() { send_queue(Notices {}, proposal_wording) }
pub fn send_call_offs() { send_queue(CallOffs {}, call_off_wording) }

// The text is followed by a link to the building.
data Wording { subject: Text, text: Text }

// There's nothing to ask once the day has passed.
fn proposal_wording(notice: Notice, today: time.Date) -> Wording? {
  if notice.day < today { return none }
  day = words.plain(words.day(notice.day, today))
  Wording {
    subject: "Can you take a tanker on {day}?",
    text: "We'd like to bring {words.litres(notice.litres)} to {notice.building_name} on {day}.\n\nPlease confirm or decline it here:",
  }
}

// The day may have other tankers, or get one before this arrives, so it doesn't say that none is
// coming.
fn call_off_wording(notice: Notice, today: time.Date) -> Wording? {
  day = words.plain(words.day(notice.day, today))
  Wording {
    subject: "One tanker on {day} is off",
    text: "One tanker that was confirmed for {notice.building_name} on {day} is off.\n\nThis doesn't affect any other, even for the same day. You'll find all that are planned here:",
  }
}

// A relay's refusal can sound final when it's only a full mailbox.
const until_sent = jobs.Options { give_up: :not_ever }

// account_mail.stet logs what's wrong with the settings.
fn send_queue<Q: jobs.Queue of Notice>(
  queue: Q,
  wording_for: concurrent fn(Notice, time.Date) -> Wording?,
) {
  (mailer, site_url) = mail_settings.read() catch _ { return }
  queue.run_calls(database, :one_peer, job => {
    wording = wording_for(job.value, chennai.day(Clock.now())) else return
    send(mailer, site_url, job.value.building_id, wording)
  }, until_sent)
}

// If this fails, it's called again later. By then the building may have another caretaker.
fn send(mailer: Mailer, site_url: Href, building_id: Str, wording: Wording) {
  // Nothing that goes wrong here is a reason to stop trying.
  claim never uses jobs.give_up except [jobs.require_sent]

  building = database.state().buildings.get(building_id) else return
  caretaker = database.members().get(building.owner) else return
  if caretaker.disabled { return }

  address = smtp.Address.parse_international(caretaker.name) else fail error.other("bad address")
  link: Href = "{site_url}/buildings/{building_id}"
  message = smtp.Mail {
    sender: smtp.Mailbox { name: "Room for a Tanker", address: mailer.sender },
    to: [smtp.Mailbox { name: "", address }],
    subject: wording.subject,
    text: "{wording.text}\n{link}\n",
  }

  with mail.Transport = mailer.relay { jobs.require_sent(mail.try_send("", message)) }
}
