# Partner Invoice Intake Desk

An HTTP service for carriers that bill each other. A partner's script uploads an invoice with its extract of calls. The service prices each call by the agreement, and for each destination disputes only what's over the tolerance. It mails the partner the outcome, and finance downloads each month's disputes as a sheet.

## Running it

    stet build
    ADMIN_NAME=admin ADMIN_PASSWORD='a long password' MAIL_FROM=desk@example.com SMTP=log tmp/main

| Setting | Meaning |
|-|-|
| `ADMIN_NAME`, `ADMIN_PASSWORD` | The first admin, who is added once |
| `MAIL_FROM` | The address that notices come from |
| `SMTP` | The relay's HOST:PORT, which needs TLS. `log` prints mail instead, for trying it out |
| `SMTP_LOGIN` | user:password@HOST, if the relay needs a login |
| `HOST`, `PORT`, `DATA` | Where it listens and saves: 127.0.0.1, 8080 and data/ by default |
| `HOSTS` | The names that it answers to, once it's deployed |

Finance adds a partner, its agreement and a key for its script:

    url=http://127.0.0.1:8080
    finance="Authorization: Bearer $(curl -s $url/login --json '{"name": "admin", "password": "a long password"}' | jq -r .token)"
    curl -H "$finance" -X PUT $url/partners/acme --json '{"name": "Acme Telecom", "email": "billing@acme.example"}'
    curl -H "$finance" -X PUT $url/partners/acme/agreements/2027-01 --json '{"threshold_percent": 2, "destinations": [
      {"name": "UK", "prefixes": ["44"], "price_per_minute": 0.02},
      {"name": "UK mobile", "prefixes": ["447"], "price_per_minute": 0.10}]}'
    acme="Authorization: Bearer $(curl -s -H "$finance" $url/partners/acme/keys --json '{"label": "billing"}' | jq -r .key)"

The partner sends an invoice. Its mobile calls should cost 10.00, and 10.20 is allowed, so 4.80 of the 15.00 is disputed:

    printf '442071234567,6000\n447700900123,6000\n15551234,60\n' > calls.csv
    curl -H "$acme" $url/partners/acme/invoices -F number=INV-1 -F month=2027-01 \
      -F 'charges=[{"destination": "UK", "amount": 2.04}, {"destination": "UK mobile", "amount": 15.00}]' \
      -F extract=@calls.csv
    curl -H "$acme" $url/partners/acme/invoices/INV-1/unmatched.csv
    curl -H "$finance" $url/disputes/2027-01

The three fields come before the file. Each line of the extract is CSV: the number called, with its country code, then the whole seconds, then anything else. It has no header. The reply is the review, with 201 for a new number and 200 for one that's replaced.

## Routes

| Who | Route | What it does |
|-|-|-|
| The partner | `POST /partners/:partner/invoices` | Uploads an invoice |
| The partner, or finance | `GET /partners/:partner/invoices` | Lists them by number. Pass a page's `next` as `?from=` |
| | `GET /partners/:partner/invoices/:number` | Shows a review. Write a slash in a number as %2F |
| | `GET /partners/:partner/invoices/:number/unmatched.csv` | Lists each unmatched line, and why |
| Finance | `GET /disputes/:month` | Downloads the month's disputed destinations |
| | `GET /partners`, `PUT /partners/:partner` | Lists, adds and edits partners |
| | `GET /partners/:partner/agreements` | Lists the months in which agreements begin |
| | `GET`, `PUT`, `DELETE /partners/:partner/agreements/:month` | The agreement that applies from that month until the next one |
| | `GET`, `POST /partners/:partner/keys`, `DELETE …/keys/:id` | A partner's keys. Ten minutes after logging in, making one takes your `password` too |
| | `POST /login`, `POST /logout`, `PUT /password` | The last takes `password` and `new_password` |
| An admin | `GET`, `POST /staff`, `DELETE /staff/:id` | Finance's accounts, each with a `name` and a `password` |
| Anyone | `GET /healthz` | Says that the server is up |

## How sure it is

**Proved, for every input:**
- Given a destination's seconds, price and charge, its disputed amount is exactly the spec's formula. A dispute never cuts into the agreed price of those seconds.
- A review's totals are the sums of its destinations, its invoiced total is the sum of the charges, and the total disputed is never more than that.
- Each line that's rated adds one call to one destination, or one to the unmatched count. In every review, matched plus unmatched is the number of lines rated.
- Saving a review under a number that the partner has used replaces the earlier one, adds no row, and touches no other invoice.

**Checked at every change to the data:** only finance changes partners and agreements, a saved review only gives way to its next revision, and a partner stays within its number of invoices.

**Only tested:** splitting an extract into lines and reading them; finding the right agreement, destination and price for a call, and the right destination for a charge; the list of unmatched lines; what the replies, the mail and the sheet say; keeping partners apart; and surviving crashes, a full disk, a relay's outage and simultaneous uploads. test/largest.sh sends the built server 20 million calls, which it rates in about 6 seconds.
