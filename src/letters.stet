// Mail about proposals. It's queued in the change that it's about, so a crash can't lose it.
import error
import json { Json }
import smtp
import server/backend { Tx }
import server/jobs
import server/mail
import ../share/names
import ./mail_settings { Mailer }
import ./state { database }

data Letter { recipient_id: Text, number: Int, news: Text }

Letter is Json { is_saved = true }

data Letters {}

Letters is jobs.Queue {
  name = "letters"
  Value = Letter
}

pub fn queue(edit tx: Tx, recipient_id: Str, number: Int, news: Str) {
  Letters {}.add(edit tx, recipient_id, Letter { recipient_id, number, news })
}

// Runs until the server stops. `account_mail.send_links` logs what's wrong with the settings.
pub fn send_queued() {
  mailer = mail_settings.mailer() catch _ { return }
  site_url = mail_settings.site_url() catch _ { return }
  Letters {}.run_calls(database, :one_peer, job => send(mailer, site_url, job))
}

fn send(mailer: Mailer, site_url: Href, job: jobs.Job<Letter>) {
  Letter { recipient_id, number, news } = job.value
  db = database.state()
  member = database.members().get(recipient_id) else return
  if member.disabled or member.invited or not db.wants_mail(recipient_id) { return }

  address =
    smtp.Address.parse_international(member.name) else fail jobs.give_up(error.other("bad address"))
  proposal = db.proposals.get(number) else panic("a proposal is never removed")
  link: Href = "{site_url}/proposals/{number}"
  account_link: Href = "{site_url}/account"
  line = names.as_one_line(news)  // An older release may have queued it.
  mark = names.direction_mark(line)
  message = smtp.Mail {
    sender: smtp.Mailbox { name: "Reprieve", address: mailer.sender },
    to: [smtp.Mailbox { name: "", address }],
    subject: "Proposal #{number}: {proposal.test_name}",
    text: "{mark}{line}\n\n{link}\n\nYou can turn these emails off at {account_link}\n",
  }

  with mail.Transport = mailer.relay {
    jobs.require_sent(mail.try_send(job.idempotency_key, message))
  }
}
