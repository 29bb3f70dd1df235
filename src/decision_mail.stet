// Tells an applicant by email that there's a decision. Mail isn't confidential, so it has only a
// link, and nothing of the design or the advice.
import error
import json { Json }
import smtp
import server/backend { Tx }
import server/jobs
import server/mail
import ./mail_settings
import ./mail_settings { Mailer }
import ./state { database }

data Notice { applicant_id: Text, application_id: Text }

Notice is Json { is_saved = true }

data Notices {}

Notices is jobs.Queue {
  name = "decision notices"
  Value = Notice
}

// Call this in the change that saves the decision, so that a crash can't lose the mail.
pub fn queue(edit tx: Tx, applicant_id: Str, application_id: Str) {
  // The rules on the history go by the change's time.
  claim tx.now == old tx.now

  Notices {}.add(edit tx, applicant_id, Notice { applicant_id, application_id })
}

// Runs until the server stops. account_mail.stet logs what's wrong with the settings.
pub fn send_queued() {
  (mailer, site_url) = (mail_settings.mailer(), mail_settings.site_url()) catch _ { return }
  Notices {}.run_calls(database, :one_peer, job => {
    applicant = database.members().get(job.value.applicant_id) else return
    send(
      mailer,
      applicant.name,
      "{site_url}/applications/{job.value.application_id}",
      job.idempotency_key,
    )
  })
}

fn send(mailer: Mailer, to: Str, link: Href, idempotency_key: Str) {
  address = smtp.Address.parse_international(to) else fail jobs.give_up(error.other("bad address"))
  message = smtp.Mail {
    sender: smtp.Mailbox { name: "", address: mailer.sender },
    to: [smtp.Mailbox { name: "", address }],
    subject: "A decision on your application for arms",
    text: "{link}\n\nA researcher has looked at your application. Open that link to read the decision.\n",
  }

  with mail.Transport = mailer.relay { jobs.require_sent(mail.try_send(idempotency_key, message)) }
}
