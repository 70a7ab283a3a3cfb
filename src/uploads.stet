// The route by which a partner's script sends an invoice. The extract is rated as it arrives, and
// nothing is saved until the whole form has been read.
import error
import file_changes
import json
import multipart
import tasks
import time { YearMonth }
import server/attachments
import server/http { Request, Response, SignedIn }
import server/saved_state { Tx }
import server/slots
import server/verbs { Verbs }
import ./access { Allowed }
import ./extract
import ./invoices
import ./notices { Notice }
import ./refusals { invalid }
import ./review { Charges, Review }
import ./state { database, Invoice, InvoiceNumber, State, has_begun, is_by_key_of }
import ./terms { Agreement }
import ./timeline { Window }

const large_forms = http.Options { stream_body: true, max_body: 2 << 30, time_limit: 2h, cpu: 2s }
const uploads_at_once = slots.Limit { name: "uploads", max_per_key: 4 }
const max_field_bytes = 4 << 20

pub fn add_routes(edit router: http.Router<Text>) {
  router.with(access.for_partners, partners => {
    partners.with(
      large_forms,
      group => group.write_stream("POST /partners/:partner/invoices", upload),
    )
  })
}

fn upload(caller: SignedIn<Text>, edit out: http.Stream, request: Request, partner: Str) {
  allowed = access.allow(caller, partner)
  response = slots.try_run(
    uploads_at_once,
    allowed.partner,
    () => receive(caller, allowed, request, edit out),
  ) else fail error.new(429, "you have too many uploads under way")
  out.send(response)
}

fn receive(
  caller: SignedIn<Text>,
  allowed: Allowed,
  request: Request,
  edit out: http.Stream,
) -> Response {
  // What's saved is the review of this bill's charges and this extract, under this agreement.
  claim before save(_, _, saved_bill, used, reviewed, _) {
    last read_bill returned sent
      and sent == saved_bill
      and last extract.rate returned rated
      and rated.agreement == used
      and rated.window.month == sent.month
      and last Review.new(charges, compared) returned made
      and charges == sent.charges
      and identical(compared, rated)
      and made == reviewed
  }

  began_at = Clock.now()
  var form = multipart.form(request.header("content-type"), max_files: 1)
  form.max_total_field_bytes = max_field_bytes
  file = form.next_file(() => out.next_chunk(request))
  if file?.field_name != "extract" { fail invalid("extract", "must be sent as a file") }

  bill = read_bill(edit form)
  require_begun(bill.month, Clock.now())
  agreement = database.state().agreement_for(allowed.partner, bill.month)
    else fail error.conflict("there's no agreement for that month", code: "no_agreement")

  // Every line may be unmatched, so a long list of them waits on disk until it's saved.
  file_changes.spool_with(database.upload_folder().path, held: 1 << 20, unmatched => {
    tally = extract.rate(
      agreement,
      Window { month: bill.month, began_at },
      () => {
        _ = tasks.yield_now()  // If the request has been canceled, the read fails.
        form.next_chunk(() => out.next_chunk(request))
      },
      rows => unmatched.add(rows) catch e { fail e.no_effect_error() },
    )

    reviewed = Review.new(bill.charges, tally) catch over {
      fail invalid(
        "charges",
        "add up to {over.invoiced}, which is less than the {over.disputed} that we would dispute. Correct the charges that are too high, or move a credit to another invoice",
      )
    }

    save(caller, allowed, bill, agreement, reviewed, edit unmatched)
  })
}

// Saves the review and its list of unmatched lines in one change.
fn save(
  caller: SignedIn<Text>,
  allowed: Allowed,
  bill: Bill,
  agreement: Agreement,
  reviewed: Review,
  edit unmatched: file_changes.Spool,
) -> Response {
  var at: Size = 0
  attachments.create(
    caller,
    allowed.partner,
    database.upload_folder(),
    unmatched.size,
    () => unmatched.next(edit at) catch e { fail e.no_effect_error() },
    database,
    (state, tx, file) => {
      if not is_by_key_of(tx, allowed.partner) { fail error.not_found() }
      invoice = record(edit state, edit tx, allowed.partner, bill, agreement, reviewed, file)
      http.json_of(
        if invoice.revision == 1 { 201 } else { 200 },
        invoices.view(bill.number, invoice),
      )
    },
  )
}

// Saves the review and the job that mails it, unless its agreement has changed, the clock has
// been set back to before its month, or its calls overlap another invoice's.
fn record(
  edit state: State,
  edit tx: Tx,
  partner: Str,
  bill: Bill,
  agreement: Agreement,
  reviewed: Review,
  file: attachments.File,
) -> Invoice {
  claim succeeds
    == (has_begun(bill.month, old tx.now)
      and (old state).agreement_for(partner, bill.month) == agreement
      and (old state).overlapping_invoice(partner, bill.number, reviewed.span) is none)
  claim if succeeds { (old state).is_in_force(agreement, partner, bill.month) }
  claim if succeeds {
    state.invoices.row((partner, bill.number)) == result
      and result.review == reviewed
      and result.month == bill.month
      and result.unmatched_lines == file
  }

  claim if succeeds {
    any notices.queue(_, notice) returned _ {
      notice == Notice { partner, number: bill.number, revision: result.revision }
    }
  }

  require_begun(bill.month, tx.now)
  if state.agreement_for(partner, bill.month) != agreement {
    fail error.conflict(
      "the agreement has just changed, so send the invoice again",
      code: "agreement_changed",
    )
  }

  if state.overlapping_invoice(partner, bill.number, reviewed.span) is some(other) {
    fail refusals.overlap(other)
  }

  invoice = state.save_invoice(partner, bill.number, bill.month, reviewed, file, tx.now)
  notices.queue(edit tx, Notice { partner, number: bill.number, revision: invoice.revision })
  invoice
}

// The form's text fields. They come before the extract, whose prices depend on the month.
data Bill { number: InvoiceNumber, month: YearMonth, charges: Charges }

fn read_bill(edit form: multipart.Reader) -> Bill {
  number = InvoiceNumber.of(field(edit form, "number")) else fail invalid(
    "number",
    "must be 1 to 100 ASCII characters, with no spaces around them, and no part that's . or ..",
  )

  month =
    YearMonth.parse(field(edit form, "month")) else fail invalid("month", "must be like 2027-01")
  charges = json.decode_strict<Charges>(field(edit form, "charges")) catch json.Error(e) {
    fail invalid("charges{e.path}", e.reason_as_sentence())
  }

  Bill { number, month, charges }
}

fn require_begun(month: YearMonth, now: Moment) {
  if not has_begun(month, now) {
    fail invalid("month", "must be a month that has begun, in UTC")
  }
}

fn field(edit form: multipart.Reader, name: Str) -> Text {
  form.field_so_far(name) else fail invalid(name, "must be sent before the extract")
}
