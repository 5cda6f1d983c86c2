// Mail about proposals: who gets it, and how it's sent. It's queued in the change that it's about,
// so a crash can't lose it.
import error
import json { Json }
import smtp
import server/backend { Tx }
import server/jobs
import server/mail
import ../share/names
import ../share/roles { Role }
import ./account
import ./deeds
import ./mail_settings { Mailer }
import ./rows { Deed }
import ./state { State, database }

// ## Who gets it

// Nobody is told of their own deed, or told twice. `send` also leaves out anyone who is disabled,
// is only invited or has turned their mail off.
pub fn announce(db: State, edit tx: Tx, number: Int, deed: Deed, is_replacement: Bool) {
  news: Text = "{account.name_of(db, tx.user_id)} {deeds.describe(db, deed)}."
  for recipient_id in Set.of(audience(db, tx, number, deed, is_replacement)) {
    if recipient_id != tx.user_id {
      Letters {}.add(edit tx, recipient_id, Letter { recipient_id, number, news })
    }
  }
}

// Apart from its doer, a deed's audience is the same before and after the deed is saved.
fn audience(db: State, tx: Tx, number: Int, deed: Deed, is_replacement: Bool) -> List<Text> {
  match deed {
    // Notice only means something if it's given, so every maintainer hears of a new proposal.
    :proposed => everyone_from(:maintainer, tx)
    :edited | :returned(_) => []

    // Anyone can join and report, so a replacement mails nobody, and other reporters are left out.
    :reported if db.is_off(number) => if is_replacement {
      []
    } else {
      involved_in(db, number) + everyone_from(:lead, tx)
    }
    :sent_back(owner_id) => involved_in(db, number) + db.repairers_of(number) + [owner_id]
    else => involved_in(db, number) + db.repairers_of(number)
  }
}

fn involved_in(db: State, number: Int) -> List<Text> {
  proposal = db.proposals.get(number) else panic("the caller has found it")
  var involved = db.blocks_on(number).map(it => it.owner_id) + [proposal.proposer_id]
  if proposal.seconder_id is some(seconder_id) { involved.push(seconder_id) }
  involved
}

fn everyone_from(lowest: Role, tx: Tx) -> List<Text> {
  tx.members.list().items.filter(it => it.role >= lowest.rank).map(it => it.id)
}

// ## How it's sent

data Letter { recipient_id: Text, number: Int, news: Text }

Letter is Json { is_saved = true }

data Letters {}

Letters is jobs.Queue {
  name = "letters"
  Value = Letter
}

// Runs until the server stops. `account_mail.send_links` logs what's wrong with the settings.
pub fn send_queued() {
  mailer = mail_settings.mailer() catch _ { return }
  site_url = mail_settings.site_url() catch _ { return }
  Letters {}.run_calls(database, :one_peer, job => send(mailer, site_url, job))
}

fn send(mailer: Mailer, site_url: Href, job: jobs.Job<Letter>) {
  Letter { recipient_id, number, news } = job.value
  db = database.state()
  member = database.members().get(recipient_id) else return
  if member.disabled or member.invited or not db.wants_mail(recipient_id) { return }

  address =
    smtp.Address.parse_international(member.name) else fail jobs.give_up(error.other("bad address"))
  proposal = db.proposals.get(number) else panic("a proposal is never removed")
  link: Href = "{site_url}/proposals/{number}"
  account_link: Href = "{site_url}/account"
  line = names.as_one_line(news)  // An older release may have queued it.
  mark = names.direction_mark(line)
  message = smtp.Mail {
    sender: smtp.Mailbox { name: "Reprieve", address: mailer.sender },
    to: [smtp.Mailbox { name: "", address }],
    subject: "Proposal #{number}: {proposal.test_name}",
    text: "{mark}{line}\n\n{link}\n\nYou can turn these emails off at {account_link}\n",
  }

  with mail.Transport = mailer.relay {
    jobs.require_sent(mail.try_send(job.idempotency_key, message))
  }
}
