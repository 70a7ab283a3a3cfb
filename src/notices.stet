// Mails a partner the outcome of each upload. The job is saved in the same change as the review.
import json { Json }
import settings
import smtp
import server/http
import server/jobs
import server/mail
import server/saved_state { Tx }
import ./rating { ReasonCounts }
import ./review { Finding, Review }
import ./state { database, Invoice, State }

pub data Notice { partner: Text, number: Text, revision: Int }
pub Notice is Json { is_saved = true }

data Notices {}

Notices is jobs.Queue {
  name = "notices"
  Value = Notice
}

pub fn queue(edit tx: Tx, notice: Notice) { Notices {}.add(edit tx, notice.partner, notice) }

// Tries a partner's unsent notices now, including those that were given up for a bad address.
pub fn retry_for(edit tx: Tx, partner: Str) { Notices {}.retry_now_for(edit tx, partner) }

pub unique type Mailer { relay: mail.Relay, sender: smtp.Address }

pub fn Mailer.from_settings() -> Mailer {
  sender = settings.parsed("MAIL_FROM", smtp.Address.parse, "an email address")
    else fail settings.invalid("MAIL_FROM", "it isn't set")
  relay = mail.relay("SMTP")
  if not settings.has("SMTP_LOGIN") { return Mailer { relay, sender } }
  Mailer { relay: relay.with_login_from_env("SMTP_LOGIN"), sender }
}

pub fn send_in_background(edit router: http.Router<Text>, mailer: Mailer) {
  from mailer

  // A partner's notices go one at a time, so an earlier revision's can't overtake a later one's.
  options = jobs.Options { give_up: :after(24h * 30), max_concurrent_per_owner: 1 }
  router.background(
    () => Notices {}.run(database, :one_peer, job => mailer.send(job), mark_sent, options)
  )
}

fn Mailer.send(self, job: jobs.Job<Notice>) {
  // The mail is about the saved revision that the notice names, and only goes to its partner.
  claim before mail.try_send_smtp(_, _, sent) {
    last look_up(_, whose, which) returned (saved, saved_address)
      and whose == job.value.partner
      and which == job.value.number
      and saved.revision == job.value.revision
      and sent.subject == subject(which, saved)
      and sent.text == body(which, saved)
      and sent.to.size == 1
      and sent.cc.is_empty()
      and sent.bcc.is_empty()
      and smtp.Address.parse(saved_address) == sent.to[0].address
  }

  // The job only ends without a mail if that revision has been replaced.
  claim if succeeds {
    last look_up returned (saved, _)
      and (saved.revision != job.value.revision
        or (mail.try_send_smtp called and jobs.require_sent returned _))
  }

  Notice { partner, number, revision } = job.value
  (invoice, recipient) = look_up(database.state(), partner, number)
  if invoice.revision != revision { return }  // The later upload has a notice of its own.

  address = smtp.Address.parse(recipient) else panic("a saved address was checked")
  email = smtp.Mail {
    sender: smtp.Mailbox { name: "", address: @sender },
    to: [smtp.Mailbox { name: "", address }],
    subject: subject(number, invoice),
    text: body(number, invoice),
  }

  jobs.require_sent(mail.try_send_smtp(@relay, job.idempotency_key, email))
}

// Returns the invoice, and its partner's address as it is now.
fn look_up(state: State, partner: Str, number: Str) -> (Invoice, Text) {
  claim state.invoices.row((partner, number)) == result.0
  claim state.partners.row(partner)?.email == result.1

  invoice = state.invoices.get((partner, number)) else panic("an invoice is never removed")
  recipient = state.partners.get(partner) else panic("a partner is never removed")
  (invoice, recipient.email)
}

fn mark_sent(edit state: State, edit tx: Tx, notice: Notice, _: ()) {
  require tx.caller_id == ""  // It's a job.

  _ = state.invoices.update((notice.partner, notice.number), invoice => {
    if invoice.revision == notice.revision { invoice.notified_at = tx.now }
  })
}

fn subject(number: Str, invoice: Invoice) -> Text {
  disputed = invoice.review.disputed
  if disputed > 0 { "Invoice {number}: {disputed} disputed" } else { "Invoice {number}: accepted" }
}

fn body(number: Str, invoice: Invoice) -> Text {
  claim if invoice.review.disputed > 0 { result.contains(list_disputes(invoice.review)) }
  claim before describe(finding) { invoice.review.disputes().has(finding) }

  review = invoice.review
  var paragraphs: List<Text> = ["We have reviewed your invoice {number} for {invoice.month}."]
  if invoice.revision > 1 {
    paragraphs.push("This is revision {invoice.revision}, which replaces any earlier review of it.")
  }

  if review.disputed > 0 {
    paragraphs.push(
      "We dispute {review.disputed} of the {review.invoiced} invoiced. That is the part of these charges that is more than {review.threshold_percent}% over the expected amount:"
    )
    paragraphs.push(list_disputes(review))
  } else {
    paragraphs.push("We accept all of the {review.invoiced} invoiced.")
  }

  paragraphs.push(
    "Lines in the extract: {review.lines} ({review.matched} matched, {review.unmatched} unmatched)."
  )
  if review.unmatched_by_reason is some(counts) and not counts.is_empty() {
    paragraphs.push(list_reasons(counts))
  }

  paragraphs.join("\n\n") + "\n"
}

fn list_reasons(counts: ReasonCounts) -> Text {
  "Unmatched lines by reason:\n"
    + counts.map((reason, count) => "{reason.name}: {count}").join("\n")
}

fn list_disputes(review: Review) -> Text {
  claim every finding in review.disputes() { result.contains(describe(finding)) }

  review.disputes().map(describe).join("\n")
}

fn describe(finding: Finding) -> Text {
  claim result.starts_with("- {finding.destination}: {finding.disputed} disputed")

  expected = if finding.is_agreed {
    "expected {finding.usage.expected()}"
  } else {
    "not in the agreement"
  }

  "- {finding.destination}: {finding.disputed} disputed (invoiced {finding.invoiced}, {expected})"
}
