// The emails that tell a farmer that there's something to look at. Each has only a link, since a
// mailbox is a poor place for the dates on which a farm is left to a visitor.
import error
import json { Json }
import smtp
import server/backend { Tx }
import server/jobs
import server/mail
import ./account_mail
import ./mail_settings { Mailer }
import ./state { database }

// `days_lost` is for a farmer who's being enabled. It's sent even if they're disabled again before
// it goes, since nothing would send it later.
pub type Topic = review | exchange(Text) | days_lost(Text)

Topic is Json

data Notice { farmer_id: Text, topic: Topic }

Notice is Json { is_saved = true }

data Notices {}

Notices is jobs.Queue {
  name = "notices"
  Value = Notice
}

// The email is sent only if the change is saved. A disabled farmer's isn't queued, or a slow relay
// could deliver it once they were enabled.
pub fn add(edit tx: Tx, farmer_id: Str, topic: Topic) {
  if tx.members.get(farmer_id)?.disabled == true and topic is not :days_lost(_) { return }
  Notices {}.add(edit tx, farmer_id, Notice { farmer_id, topic })
}

// Sends the notices until the server stops. Without the settings for mail, they're dropped.
pub fn send_all() {
  Notices {}.run_calls(database, :one_peer, job => {
    (mailer, site_url) = account_mail.read_settings() catch _ { return }
    send(mailer, site_url, job.value)
  })
}

fn send(mailer: Mailer, site_url: Href, notice: Notice) {
  farmer = database.members().get(notice.farmer_id) else return
  if farmer.disabled and notice.topic is not :days_lost(_) { return }
  address =
    smtp.Address.parse_international(farmer.name) else fail jobs.give_up(error.other("bad address"))

  (subject, text) = wording(notice.topic, site_url)
  message = smtp.Mail {
    sender: smtp.Mailbox { name: "Semaines de traite", address: mailer.sender },
    to: [smtp.Mailbox { name: "", address }],
    subject,
    text,
  }

  with mail.Transport = mailer.relay { jobs.require_sent(mail.try_send("", message)) }
}

// The server doesn't know which language a farmer reads the page in, so it writes both.
fn wording(topic: Topic, site_url: Href) -> (Text, Text) {
  match topic {
    :review => {
      link: Href = "{site_url}/farm"
      (
        "Votre ferme / Your farm",
        "Un conseiller a examiné votre ferme.\nAn adviser has reviewed your farm.\n\n{link}\n",
      )
    }
    :exchange(id) | :days_lost(id) => {
      link: Href = "{site_url}/exchanges/{id}"
      (
        "Votre échange / Your exchange",
        "Vous avez des nouvelles d'une autre ferme.\nYou have news from another farm.\n\n{link}\n",
      )
    }
  }
}
