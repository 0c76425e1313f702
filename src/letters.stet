// The cupboard's own mail. A letter is saved with the change that causes it, and sent afterward.
// None may quote a note, since mail isn't private.
import error
import json { Json }
import smtp
import server/jobs
import server/mail
import server/saved_state { Tx }
import ./access
import ./mail_settings
import ./state { database }

data Letter { to_id: Text, subject: Text, text: Text }

Letter is Json { is_saved = true }

data Letters {}

Letters is jobs.Queue {
  name = "letters"
  Value = Letter
}

pub fn post(edit tx: Tx, to_id: Str, subject: Str, text: Str) {
  Letters {}.add(edit tx, to_id, Letter { to_id, subject, text })
}

// Sends letters until the server stops. They say things like "today", so an old one is dropped.
pub fn deliver_all() {
  Letters {}.run_calls(database, :one_peer, deliver, options: jobs.Options { give_up: :after(12h) })
}

fn deliver(job: jobs.Job<Letter>) {
  member = database.members().get(job.value.to_id) else return
  if not access.is_active(member) { return }
  address =
    smtp.Address.parse_international(member.name) else fail jobs.give_up(error.other("bad address"))
  mailer = mail_settings.mailer()
  message = smtp.Mail {
    sender: smtp.Mailbox { name: "Field Recorder Loans", address: mailer.sender },
    to: [smtp.Mailbox { name: "", address }],
    subject: job.value.subject,
    text: "{job.value.text}\n\n{mail_settings.site_url()}\n",
  }

  jobs.require_sent(mail.try_send_smtp(mailer.relay, job.idempotency_key, message))
}
