// Mails a caretaker when there's a day to confirm, since they may go days without opening the app.
import error
import json { Json }
import smtp
import time
import server/backend { Tx }
import server/jobs
import server/mail
import ../share/chennai
import ../share/words
import ./access { Permit }
import ./mail_settings
import ./mail_settings { Mailer }
import ./state { Terms, database }

data Notice { building_id: Text, building_name: Text, day: time.Date, litres: Int }
Notice is Json { is_saved = true }

// A job's owner is its building.
data Notices {}

Notices is jobs.Queue {
  name = "proposal_notices"
  Value = Notice
}

pub fn announce(edit tx: Tx, permit: Permit, terms: Terms) {
  cancel(edit tx, permit)
  Notices {}.add(edit tx, permit.id, Notice {
    building_id: permit.id,
    building_name: permit.building.details.name,
    day: terms.day,
    litres: terms.litres,
  })
}

// Drops a mail that's still waiting to go, as it would be while the relay is down.
pub fn cancel(edit tx: Tx, permit: Permit) { Notices {}.remove_for(edit tx, permit.id) }

// Sends the mail until the server stops. account_mail.stet logs what's wrong with the settings.
pub fn send_all() {
  (mailer, site_url) = (mail_settings.mailer(), mail_settings.site_url()) catch _ { return }
  Notices {}.run_calls(database, :one_peer, job => send(mailer, site_url, job.value))
}

// If this fails, it's called again later. By then the building may have another caretaker.
fn send(mailer: Mailer, site_url: Href, notice: Notice) {
  building = database.state().buildings.get(notice.building_id) else return
  caretaker = database.members().get(building.owner) else return
  if caretaker.disabled or notice.day < chennai.day(Clock.now()) { return }

  address = smtp.Address.parse_international(caretaker.name)
    else fail jobs.give_up(error.other("bad address"))
  link: Href = "{site_url}/buildings/{notice.building_id}"
  day = words.day(notice.day)
  message = smtp.Mail {
    sender: smtp.Mailbox { name: "Room for a Tanker", address: mailer.sender },
    to: [smtp.Mailbox { name: "", address }],
    subject: "Can you take a tanker on {day}?",
    text: "We'd like to bring {words.litres(notice.litres)} to {notice.building_name} on {day}.\n\nPlease confirm or decline it here:\n{link}\n",
  }

  with mail.Transport = mailer.relay { jobs.require_sent(mail.try_send("", message)) }
}
