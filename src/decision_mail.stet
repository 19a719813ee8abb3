// Tells a traveler by email that their request has been decided.
import json { Json }
import smtp
import server/backend { Tx }
import server/jobs
import server/mail
import ./mail_settings { Mailer }
import ./records { Booking, Outcome }
import ./state { database }

data Notice { booking_id: Text, outcome: Outcome }

Notice is Json {
  is_saved = true
  version = 2
  fn upgrade(take old: NoticeV1) -> Notice {
    Notice {
      booking_id: old.booking_id,
      outcome: if old.is_approved { :approved } else { :declined },
    }
  }
}

// One of these may still be waiting to be sent from before there were parties.
data NoticeV1 { booking_id: Text, is_approved: Bool }

NoticeV1 is Json

data Notices {}

Notices is jobs.Queue {
  name = "decisions"
  Value = Notice
}

// The mail is saved along with the decision, so a crash can't lose it.
pub fn add(edit tx: Tx, booking_id: Str, booking: Booking, outcome: Outcome) {
  Notices {}.add(edit tx, booking.traveler_id, Notice { booking_id, outcome })
}

// Sends until the server stops. account_mail.stet logs what's wrong with the settings.
pub fn send_all() {
  (mailer, site_url) = (mail_settings.mailer(), mail_settings.site_url()) catch _ { return }
  Notices {}.run_calls(database, :one_peer, job => send(mailer, site_url, job))
}

fn send(mailer: Mailer, site_url: Href, job: jobs.Job<Notice>) {
  booking_id = job.value.booking_id
  booking = database.state().bookings.get(booking_id) else panic("a booking is never removed")
  traveler = database.members().get(booking.traveler_id) else return
  if traveler.disabled { return }
  address = smtp.Address.parse_international(traveler.name) else return
  link: Href = "{site_url}/bookings/{booking_id}"
  outcome = job.value.outcome.name.replace("_", " ")
  message = smtp.Mail {
    sender: smtp.Mailbox { name: "Name Desk", address: mailer.sender },
    to: [smtp.Mailbox { name: "", address }],
    subject: "Your name correction has been {outcome}",
    text: "We've {outcome} your request for booking {booking.reference}. The details are at:\n\n{link}\n",
  }

  jobs.require_sent(mail.try_send_smtp(mailer.relay, job.idempotency_key, message))
}
