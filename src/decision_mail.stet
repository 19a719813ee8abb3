// Tells a traveler by email that their request has been decided.
//
// A queue runs its jobs in any order. So a booking's mails wait in `State.unsent_mail`, and only
// the first of them has a job, which starts the next as it ends.
import error
import json { Json }
import logging
import smtp
import server/backend { Tx }
import server/jobs
import server/mail
import ./earlier { NoticeV1 }
import ./mail_settings { Mailer }
import ./records { Booking, Outcome }
import ./state { database, State }

data Notice {
  booking_id: Text,
  outcome: Outcome,
  is_in_line: Bool = false,  // This is false in an earlier build's. See the end of this file.
}

Notice is Json {
  is_saved = true
  version = 2
  fn upgrade(take old: NoticeV1) -> Notice {
    Notice { booking_id: old.booking_id, outcome: old.outcome() }
  }
}

data Notices {}

Notices is jobs.Queue {
  name = "decisions"
  Value = Notice
}

// The mail is saved along with the decision, so a crash can't lose it.
pub fn add(edit db: State, edit tx: Tx, booking_id: Str, booking: Booking, outcome: Outcome) {
  waiting = db.unsent_mail.get(booking_id) else []
  db.unsent_mail.put(booking_id, waiting + [outcome])
  if waiting.is_empty() { add_job(edit tx, booking_id, booking, outcome) }
}

fn add_job(edit tx: Tx, booking_id: Str, booking: Booking, outcome: Outcome) {
  Notices {}.add(edit tx, booking.traveler_id, Notice { booking_id, outcome, is_in_line: true })
}

// This is saved in the change that removes the job, whether its mail was sent or given up.
fn start_next(edit db: State, edit tx: Tx, ended: Notice) {
  id = ended.booking_id
  unsent = db.unsent_mail.get(id) else panic("a mail stays in its line until it ends")
  if unsent.get(1) is some(next) {
    db.unsent_mail.put(id, unsent[1..].list())
    add_job(edit tx, id, db.saved_booking(id), next)
  } else {
    db.unsent_mail.remove(id)
  }
}

// Sends until the server stops. account_mail.stet logs what's wrong with the settings.
pub fn send_all() {
  (mailer, site_url) = (mail_settings.mailer(), mail_settings.site_url()) catch _ { return }
  Notices {}.run(
    database,
    :one_peer,
    job => run_job(mailer, site_url, job),
    (db, tx, ended, _) => end_job(edit db, edit tx, ended),

    // Then one traveler can't take every connection, and no mail overtakes an earlier build's.
    options: jobs.Options { max_concurrent_per_owner: 1 },
  )
}

// If this fails, it's called again later. A mail that's given up ends as if it had been sent, since
// the next one would never start if the queue gave the job up.
fn try_to_send(mailer: Mailer, site_url: Href, job: jobs.Job<Notice>) {
  // No mail is dropped without a word.
  claim if succeeds {
    (any mail.try_send_smtp(_, _, _, _, _) returned answer { answer is :done(_) })
      or log_given_up called
  }

  verdict = send(mailer, site_url, job)
  match verdict {
    :give_up(reason, _) => log_given_up(job.value, reason)
    :retry(reason) | :busy(reason) | :outcome_unknown(reason) if job.is_last_try =>
      log_given_up(job.value, reason)
    else => jobs.require_sent(verdict)
  }
}

fn log_given_up(notice: Notice, reason: error.Error) {
  logging.error("gave up on the mail about a decision on booking {notice.booking_id}: {reason}")
}

fn send(mailer: Mailer, site_url: Href, job: jobs.Job<Notice>) -> error.Verdict<Text> {
  booking_id = job.value.booking_id
  booking = database.state().saved_booking(booking_id)
  address = address_of(booking.traveler_id)
    else return :give_up(error.other("its traveler has no address that takes mail"), none)
  link: Href = "{site_url}/bookings/{booking_id}"
  outcome = job.value.outcome.name.replace("_", " ")
  message = smtp.Mail {
    sender: smtp.Mailbox { name: "Name Desk", address: mailer.sender },
    to: [smtp.Mailbox { name: "", address }],
    subject: "Your name correction has been {outcome}",
    text: "We've {outcome} your request for booking {booking.reference}. The details are at:\n\n{link}\n",
  }

  mail.try_send_smtp(mailer.relay, job.idempotency_key, message)
}

fn address_of(traveler_id: Str) -> smtp.Address? {
  traveler = try database.members().get(traveler_id)
  smtp.Address.parse_international(traveler.name)
}

// ## Mail that an earlier build left waiting
//
// A build that kept no order gave each mail a job at once, and didn't put it in `unsent_mail`. So
// such a job may be out of date, and has no next one to start. Today's pass straight through here.

fn run_job(mailer: Mailer, site_url: Href, job: jobs.Job<Notice>) {
  claim if succeeds {
    try_to_send returned _ or (not job.value.is_in_line and earlier.is_outdated_mail returned true)
  }

  Notice { booking_id, outcome, is_in_line } = job.value
  if not is_in_line and earlier.is_outdated_mail(database.state(), booking_id, outcome) { return }
  try_to_send(mailer, site_url, job)
}

fn end_job(edit db: State, edit tx: Tx, ended: Notice) {
  if ended.is_in_line { start_next(edit db, edit tx, ended) }
}
