# Partner Invoice Intake Desk

Telephone carriers that carry each other's calls bill each other every month, and the invoices never quite match. This HTTP service checks the invoices that we receive. It works out what the calls should have cost, and disputes only the part of each charge that's over an agreed tolerance.

- A **partner** is a carrier that bills us. Its billing script signs in with a **key**, and uploads each invoice.
- **Finance** is our own staff. They log in with a password, record the prices, and download each month's disputes as a CSV **sheet**. An **admin** is a member of finance who also adds and removes the others.
- An **agreement** gives a partner's price per minute for each **destination**, such as UK mobile, and the **threshold**, which is the percentage by which a charge may be too high. A call belongs to the destination that has the longest prefix of the number called.
- An invoice has **charges**, which are amounts for destinations, and an **extract**, which is a file that lists the calls that are being billed.
- A **review** is the service's answer to an invoice. It gives each destination's expected, invoiced and disputed amounts. A line of the extract is **matched** if it counts toward a destination, and is otherwise listed as **unmatched**. The service saves the review, and mails the partner the outcome.

[SPEC.md](SPEC.md) is the owner's brief. [NOTES.md](NOTES.md) has the rules that must always hold, the finer rules and the limits on size.

## Try it

You need `stet`, a POSIX shell, `jq`, and `curl` 7.82 or later. Build the server in this folder and start it. It saves its data in data/, and this example assumes that there's none yet.

```sh
stet build
ADMIN_NAME=admin ADMIN_PASSWORD='a long password' MAIL_FROM=desk@example.com SMTP=log tmp/main
```

Once it prints `ready`, open a second terminal. Finance logs in, and adds a partner, its agreement and a key for its script:

```sh
url=http://127.0.0.1:8080
finance="Authorization: Bearer $(curl -s $url/login --json '{"name": "admin", "password": "a long password"}' | jq -r .token)"
curl -s -H "$finance" -X PUT $url/partners/acme --json '{"name": "Acme Telecom", "email": "billing@acme.example"}' | jq -c
curl -s -H "$finance" -X PUT $url/partners/acme/agreements/2027-01 --json '{"threshold_percent": 2, "destinations": [
  {"name": "UK", "prefixes": ["44"], "price_per_minute": 0.02},
  {"name": "UK mobile", "prefixes": ["447"], "price_per_minute": 0.10}]}'
acme="Authorization: Bearer $(curl -s -H "$finance" $url/partners/acme/keys --json '{"label": "billing"}' | jq -r .key)"
```
```text
{"id":"acme","name":"Acme Telecom","email":"billing@acme.example"}
```

The partner sends an invoice with three calls. Its 100 minutes to a mobile should cost 10.00, so 10.20 is allowed, and 4.80 of the 15.00 that it charges is disputed.

```sh
printf '442071234567,6000\n447700900123,6000\n15551234,60\n' > calls.csv
curl -s -w '\n' -H "$acme" $url/partners/acme/invoices -F number=INV-1 -F month=2027-01 \
  -F 'charges=[{"destination": "UK", "amount": 2.04}, {"destination": "UK mobile", "amount": 15.00}]' \
  -F extract=@calls.csv
```

The reply is the review. It comes on one line, and has the time of your own upload:

```text
{"number":"INV-1","month":"2027-01","revision":1,"received_at":"2027-01-07T12:00:00.000Z",
 "outcome":"disputed","threshold_percent":2.00,"invoiced":17.04,"disputed":4.80,
 "lines":3,"matched":2,"unmatched":1,"destinations":[
  {"destination":"UK","outcome":"accepted","calls":1,"seconds":6000,
   "price_per_minute":0.020000,"expected":2.0000,"invoiced":2.04,"disputed":0.00},
  {"destination":"UK mobile","outcome":"disputed","calls":1,"seconds":6000,
   "price_per_minute":0.100000,"expected":10.0000,"invoiced":15.00,"disputed":4.80}]}
```

The first terminal now shows the partner's mail, whose subject is "Invoice INV-1: 4.80 disputed". The partner can ask which line was unmatched, and finance can download the month's sheet:

```sh
curl -s -H "$acme" $url/partners/acme/invoices/INV-1/unmatched.csv
curl -s -H "$finance" $url/disputes/2027-01
```
```text
line,reason,record
"3","no_destination","'15551234,60"
partner,invoice,destination,calls,seconds,expected,threshold_percent,invoiced,disputed
acme,INV-1,UK mobile,1,6000,10.0000,2.00,15.00,4.80
```

## Sending an invoice

An upload is a form whose fields `number`, `month` and `charges` come before the file `extract`. It gets 201 for a new number. Sending a number again replaces its review with the next revision, and gets 200. A refused upload changes nothing, and isn't mailed.

An upload whose month hasn't begun, by the server's clock in UTC, gets 400 with the field `month`. The current month is allowed.

The extract has no header. Each of its lines is CSV, and has the number called with its country code, then the call's whole seconds, and then anything else.

An extract gets 400 with the field `extract` if it has at least one line, and every line is `unreadable`, `bad_number` or `bad_seconds`. That's what happens to a file in UTF-16, or one with semicolons, tabs or lines that end in CR alone, since no other format is guessed at. One line with a good number and good seconds is enough for a review, even if it has no destination. A file of no bytes is reviewed as having no calls.

### Credits

A charge whose `amount` is negative is a credit. Here the partner sends its invoice again, with a discount on its mobile calls and a refund, so that it comes to 9.04. UK mobile now has 12.00 invoiced, and 1.80 of that is disputed:

```sh
curl -s -H "$acme" $url/partners/acme/invoices -F number=INV-1 -F month=2027-01 \
  -F 'charges=[{"destination": "UK", "amount": 2.04}, {"destination": "UK mobile", "amount": 15.00},
    {"destination": "UK mobile", "amount": -3.00}, {"destination": "Refund for December", "amount": -5.00}]' \
  -F extract=@calls.csv | cut -d, -f3,7,8
```
```text
"revision":2,"invoiced":9.04,"disputed":1.80
```

**Put a refund for an earlier invoice under a name of its own,** which isn't in the agreement. A credit under a destination's name is added to that destination's charges before they're compared with its calls.

A destination that comes to less than zero is shown with its minus sign, as accepted. One that comes to exactly zero is left out, unless it has calls. The invoiced total is net of credits. The mail and the sheet list only disputed destinations.

A credit is in whole cents, down to -10,000,000,000, and counts toward an invoice's 5,000 charges. An upload gets 400 with the field `charges` if:
- The charges add up to less than zero. We don't take a credit note by itself.
- Those above zero add up to over 10,000,000,000, whatever the credits are.
- Its credits leave a total that's less than what we would dispute, since we never dispute more than was invoiced. A refund of 13.00 above would leave 1.04 invoiced and 1.80 disputed. The partner has to correct the charge, or move the credit to another invoice.

### Dated calls

If the agreement has `"dated_calls": true`, each call is paid for once, in the month in which it was made. It's false if it's left out, and then none of this section applies.

A line's third cell is the call's start in UTC, as `2026-12-31T23:59:59Z` or `2026-12-31 23:59:59`. Later cells are ignored. A line is unmatched for the first of these reasons that fits:

| Reason | Why |
|-|-|
| `unreadable`, `bad_number`, `bad_seconds` | As without dated calls. A number of over 20 digits is `bad_number` too |
| `bad_time` | The start is missing, is in any other form, or doesn't exist |
| `outside_month` | It isn't in the invoice's month. Where the call ends doesn't matter |
| `in_future` | It's later than when the upload began |
| `no_destination` | The number has none of the agreement's prefixes |
| `duplicate` | An earlier matched line has the same digits, seconds and start, however they're written. **Two real calls that are alike in all three count once** |

A `bad_time` line isn't a call, so an extract that has lines but no good start is refused like any other that has no call.

**Calls have to be in order of their starts.** The upload gets 400 with the field `extract` and the line's number if a call that would be matched, or be a `duplicate`, starts before the last matched call. So it does if over 10,000 matched calls start in one second.

**Invoices can't overlap.** An invoice's span runs from the start of its first matched call to the start of its last, both included. An upload whose span shares a second with that of another of the partner's invoices gets 409 `overlapping_calls`, and the message names that invoice. So weekly invoices are fine, and late calls go into the invoice that spans them, which is sent again. Replacing an invoice frees its old span. To cancel one, send its number with the charges `[]` and a file of no bytes. A span stays if the agreement is changed later.

The review, also in the list of invoices, has its span as `first_call_at` and `last_call_at`, unless no call matched. It has `unmatched_by_reason`, such as `{"duplicate": 2}`, and the mail gives those counts too.

## What it doesn't catch

The owner has accepted each of these.

- **An extract is trusted, and only priced.** Without dated calls, a call that's listed twice counts twice, the same calls are accepted again under a new invoice number, and nothing checks that a call was made in the invoice's month. With dated calls, a copy of a call that's one second longer still counts.
- **A dated call can be billed again under a month whose agreement doesn't date its calls.** Such a month stays open, and its reviews have no span, so their calls aren't compared with any others.
- **A file in the wrong format can be disputed in full, and not refused,** since one line that reads as a call is enough for a review. A large compressed file may have such a line by chance.
- **A credit under a destination's name can hide an overcharge.** Charges of 15.00 and -4.80 for the example's mobile calls are accepted. The review shows only 10.20, so finance can't tell that there was a credit.
- **Finance never sees an invoice that's refused for its credits.** That needn't take an overcharge for calls. Charges of 2.04 for UK, 5.00 for `Line rental` and -5.00 for `Line rental credit` get 400, since we would dispute 5.00 of 2.04.
- **Sending a number again erases its earlier review, even one for another month.** Its disputes leave that month's sheet, and only the partner is told. Finance can't close a month, so a dated invoice that has been accepted, and perhaps paid, can be canceled and its calls accepted under a new number.

## Running the server

The server reads these settings from its environment.

| Setting | Meaning |
|-|-|
| `ADMIN_NAME`, `ADMIN_PASSWORD` | An admin to add, if the name is new. A name that the server has been started with before changes nothing |
| `MAIL_FROM` | The address that notices come from |
| `SMTP` | The relay's HOST:PORT, which needs TLS. `log` prints mail instead, for trying it out |
| `SMTP_LOGIN` | user:password@HOST, if the relay needs a login |
| `HOST`, `PORT`, `DATA` | Where it listens and saves: 127.0.0.1, 8080 and data/ by default |
| `HOSTS` | The names that it answers to, once it's deployed |
| `STET_MEMORY` | Its memory limit, such as `2G`. It stops saving once three quarters are in use |

Reviews are kept in memory, and one partner's can take up to 200 MB. An upload under the largest agreement takes about 100 MB more while it runs.

### When a member of staff leaves

Whoever makes a key sees it, and it keeps working after they're removed. So an admin replaces the keys that a leaver made:

1. Find the leaver's `id` in `GET /staff`, and remove them with `DELETE /staff/:id`, so that they can't make any more.
2. For each partner in `GET /partners`, look in `GET /partners/:partner/keys` for keys whose `creator` is that id. If you no longer have the id, look for a `creator` that isn't in `GET /staff`.
3. Make a new key with `POST /partners/:partner/keys`, and give it to the partner. Both keys work for now.
4. Once the partner's script has the new key, revoke the old one with `DELETE /partners/:partner/keys/:id`. If you don't trust the leaver, do this first.

### When an admin leaves

An admin can remove any admin who was added before them. Removing themselves or a later one gets 403, so a leaver can't shut out their successor, and there's always an admin.

1. Restart the server with a new `ADMIN_NAME` and `ADMIN_PASSWORD`, and log in under that name. It has to be a name that no member of staff has, and that the server hasn't been started with before. An admin who was added after the leaver can skip this, unless they get 403: admins who were saved by a build that couldn't remove admins can't remove each other.
2. Follow the steps above. Removing the leaver ends their sessions and their login at once, and the keys that they made work until they're revoked.
3. The leaver chose the first password of each account that they added. So remove any account in `GET /staff` that you don't know, and have the other staff change their passwords.

Starting the server with an earlier `ADMIN_NAME` doesn't bring back a removed admin, reset a password, or change who can remove whom.

## Routes

| Who | Route | What it does |
|-|-|-|
| The partner | `POST /partners/:partner/invoices` | Uploads an invoice |
| The partner, or finance | `GET /partners/:partner/invoices` | Lists them by number, 50 at a time, or from 1 to 200 with `?limit=`. Pass a page's `next` as `?from=` |
| | `GET /partners/:partner/invoices/:number` | Shows a review. Write a slash in a number as %2F |
| | `GET /partners/:partner/invoices/:number/unmatched.csv` | Lists each unmatched line, and why |
| Finance | `GET /disputes/:month` | Downloads the month's disputed destinations |
| | `GET /partners`, `PUT /partners/:partner` | Lists, adds and edits partners |
| | `GET /partners/:partner/agreements` | Lists the months in which agreements begin |
| | `GET`, `PUT`, `DELETE /partners/:partner/agreements/:month` | The agreement that applies from that month until the next one |
| | `GET`, `POST /partners/:partner/keys`, `DELETE …/keys/:id` | A partner's keys. Ten minutes after logging in, making one takes your `password` too |
| | `POST /login`, `POST /logout`, `PUT /password` | Logging out ends only that session. Changing a password takes `password` and `new_password` |
| An admin | `GET`, `POST /staff`, `DELETE /staff/:id` | Finance's accounts, each with a `name` and a `password`. An admin removes other staff, and earlier admins |
| Anyone | `GET /healthz` | Says that the server is up |

## What's proved and what's only tested

`stet prove --thorough` checks the proofs, and `stet test --thorough --scripts` runs the tests. A proof covers every input, and a test covers only those that it tries. The proofs assume that Stet's libraries are right, including the store and its keys. They cover the work between reading a request and writing its reply.

### Proved

Rating the calls:
- An upload is reviewed with the prices and threshold of its partner's latest agreement that begins in or before its month.
- Each line of the extract counts once, as matched or unmatched. A matched call and its seconds go to the destination with the longest prefix of its number, and to no other.
- The list of unmatched lines gets a row for each one, with its number and text, and for no other line.
- An extract is refused for having no call just when it has lines and none of them reads as a call.

Dated calls:
- A dated call is matched just when it has a destination, starts in the invoice's month and no later than the upload began, and isn't the same as an earlier matched call. So none counts twice in one extract.
- The search for duplicates keeps at most 10,000 calls. It only refuses an extract for a call that's out of order, or is the 10,001st to start in one second.
- A dated review's span runs from its first matched call's start to its last's, and covers them all. So two dated reviews whose spans don't overlap have no call in common.
- A dated review's counts by reason add up to its unmatched lines, and each line is counted under the reason that it's listed with. Other reviews have no span and no such counts.

The amounts:
- A review lists a destination just when it had calls or its charges don't add up to zero. It's listed once, with its own calls, seconds, price and charges, credits included.
- A destination's disputed amount is exactly the formula in SPEC.md, and never cuts into the agreed price of its calls.
- A review's totals are the sums of its destinations. Its invoiced total is also the sum of its charges, credits included.
- The total disputed is never more than the total invoiced. That holds because it's checked on every upload, and an invoice that would break it is refused. It's proved that the check refuses no other invoice, and never one that has no credit.
- Adding a credit, anywhere among the charges, makes no destination's dispute larger, nor the total. The credit may get the invoice refused instead.

Saving and reporting:
- Saving a review under a number that the partner has used replaces the earlier one, adds no second one, and touches no other invoice. Its mail is asked for in the same change.
- A month's sheet has one row for each disputed destination of each review that's saved for that month, and no other. The row has the right partner, invoice, destination, and invoiced and disputed amounts. Rows are by partner and then by invoice number. Only one review's rows are held at a time, and only reviews that add a row are taken up.
- A mail goes only to the invoice's partner, and is about the revision that's saved when the mail is written. It lists each disputed destination with its disputed amount, and no other.
- No route saves an agreement in which two destinations share a name or a prefix. That's checked again on every upload.

Access:
- The access check lets a caller who isn't finance reach only their own partner. A partner's list has only its own invoices, and other partners' invoices make no difference to looking up a review or its unmatched lines.
- The role that's worked out for a new admin is above that of each member on the list of staff.

These are proved of every route and job, and are also checked at each change to the data:
- Only finance changes partners and agreements, and a partner is never removed.
- Only one of a partner's own keys adds or changes its invoices, except that the server notes when the mail went. But finance can make a key for any partner.
- No review is added or replaced for a month that hasn't begun.
- No review is saved whose span shares a moment with that of another of its partner's invoices.
- A saved review is never removed, and only gives way to its next revision.

### Only tested

- **Requests.** Tests show that a valid request is accepted, and that a refused one gets the right status and message and changes nothing. They cover reading the form and its charges, the limits on those charges, reading the clock, and telling the month from it.
- **An extract's lines.** Tests cover reading each line's number, seconds and start, which reason an unmatched line gets, and that a call is seen to be the same however it's written.
- **Saving.** Tests cover handing the finished review to the store, saving its list of unmatched lines, and putting its mail in the queue. They also cover crashes, a full disk and simultaneous uploads.
- **Replies and sheets.** Tests cover writing and sending the JSON and the CSV, a list's paging, and the sheet's header and other columns. They show that a large month's sheet arrives within the server's limits on time and memory.
- **Mail.** Tests cover the rest of the mail, including its subject and its totals, sending it, and trying again after an outage.
- **Access.** Tests cover signing in, finding a key's partner, and that each route uses the access check. They cover giving a new admin their role, who can then remove whom, and that someone who is removed stays out.
- **A partner's limits.** Its number of invoices, and of destinations in their reviews, is checked at each change to the data. That check is tested.

These are the tests that do most with the whole server:

| File | What it does |
|-|-|
| src/model.tests | It compares the reviews, the unmatched lines, the mail and the sheets with a plain model. It generates uploads with and without credits and dated calls, changes of agreement or of the clock, and crashes. |
| src/staff_model.tests | It compares who can get in, and who can remove whom, with a plain model. It generates restarts, additions, removals and power failures. |
| src/dated_calls.tests | It sends the same calls in several invoices at once. |
| src/main.tests | It injects faults, calls every route as the wrong caller, and checks that one partner's replies are the same with and without another's invoices. |
| test/largest.sh | It sends the built server 20 million calls, which are rated in 3 to 6 seconds. |
| test/largest-dated.sh | It sends 20 million dated calls to a server that has 256 MB. |
| test/greedy-partner.sh | It checks that one partner can't fill the server's memory. |
| test/largest-sheet.sh | It downloads a sheet that wouldn't fit in the server's memory. |
| test/large-month.sh | It downloads the sheet of a month that has 3,100 large accepted invoices. |
| slow/month-shapes.sh | It tries months of 2,500 of the largest reviews and of 200,000 small ones, and checks that other callers are answered meanwhile. It takes ten minutes, so `stet test` doesn't run it. |

### Neither proved nor tested

Mail over TLS with `SMTP_LOGIN` has only been tried by hand, with a stand-in for a relay. No real relay has been tried, and nor has a disk that's really full. The limits of 2 GiB for an upload and 16 GiB of unmatched lines have only been tried by hand too. Nothing checks whether a reply's timing gives anything away.
