# Reviews

## 2027-01-07, a second look (7b3ef3c)
**Two bugs found,** both on the built server, where the review below didn't look.

### 1. A large month's sheet can't be downloaded if few of its invoices are disputed
**Input.** Add 100 partners, `p0` to `p99`. Each has an agreement with a threshold of 2% and 5,000 destinations, `D0` to `D4999`, whose prefixes are 10000 to 14999, at 0.10 a minute. Each sends 31 invoices for 2026-12, as if it billed daily. Every invoice charges 1.00 for each destination, and its extract is the lines `10000,600` to `14999,600`, so it's accepted. Then the partner `zz`, with README.md's agreement, charges 5.00 for UK with an empty extract. Every upload gets 201, and the server holds about 1.6 GB. Finance asks for `GET /disputes/2026-12`.

**The right answer** is 200, with the header and the row `zz,Z,UK,0,0,0.0000,2.00,5.00,5.00`, where Z is that invoice's number. All of this is well within the limits in NOTES.md, whose rule 7 says that the sheet gives the saved reviews' disputes. It allows a download an hour.

**What it did.** Five times out of five, it gave 500 `over_cpu` after a quarter of a second: "this needs more CPU time than a request's limit of 250 ms: ask for less at a time". Finance can't ask for less than a month.

The partner `a` then had 5,000 destinations disputed. Now the download began with 200, and was cut off after those rows, without `zz`'s. That happened ten times out of ten, half of them after a restart. curl exits with 18, but the file that it leaves ends at a whole row, and so looks complete.

Where it starts depends on the machine and its load:

| The month's invoices | Destinations in each | Invoices with one destination disputed | Downloads that failed |
|-|-|-|-|
| 620 | 5,000 | 20 | 0 of 10 |
| 1,300 | 5,000 | None, besides `zz`'s | 1 of 1, though 1,700 then worked once |
| 3,000 | 5,000 | None | 10 of 10 |
| 3,100 | 5,000 | 100 | 9 of 10 |
| 3,100 | 5,000 | All | 0 of 10, in half a second each |
| 4,650 | 2,000 | 600 | 9 of 10 |

### 2. An admin who leaves can't be removed, and keeps full access
**Input.** Start the server with `ADMIN_NAME=admin`, and add a partner. That person leaves, so restart it with `ADMIN_NAME=carol` and another password, which adds Carol as an admin. Carol follows "When a member of staff leaves" in README.md: she finds `admin` in `GET /staff`, and sends `DELETE /staff/:id`.

**The right answer** is 204, after which the leaver can't log in. README.md gives that as the way to remove a member of staff, "so that they can't make any more" keys, and makes no exception for an admin. In its example, the admin is the one who sets the prices and makes the keys.

**What it did.** It gave 403 `outranked`. The leaver then logged in, raised the partner's threshold to 100% (204), and made a key for it (201). I found no other way to shut them out. An admin can't remove themselves, and restarting with their name and a new `ADMIN_PASSWORD` leaves the old password working. Only someone who knows their password can change it.

### What worked
- Upgrades: data left by a kill of the builds at a9d1e87, 5fbdc61 and f93ea75 gave the same reviews, unmatched lines and sheets, and its waiting mail was sent. Those builds refuse to start on the upgraded data.
- Accounts and settings: changing a password, a key on the staff's routes, odd email addresses, misspelled or repeated fields in an agreement, and the months 0000-01 and 9999-12.
- Reading: paging through 30 odd invoice numbers, and resuming a list of unmatched lines before and after it was replaced.
- Limits: 120 invoices for one month, sent four at a time, moving one into a full month, 2,000 invoices, and the 16 GiB of unmatched lines, in lists of 2.5 GB (29 s each). An invoice could still be replaced at each limit.
- Running out: 256 MB of memory filled up, and writes that failed at a limit on a file's size. Nothing that had been accepted was lost, even after a kill.
- An upload sent a byte at a time over 70 s.

Not tried: a disk that's really full, and a real mail relay. I have nothing to add to the cases for the owner below.

## 2027-01-07, after credits (46df962)
**No bug found.** The built server did what SPEC.md, README.md and NOTES.md say, in all of these:
- Money: the ticket's invoices, each edge of the limits on charges, oddly written amounts, and 600 random invoices with credits against exact fractions, with their sheet read after a kill.
- Input: repeated, late and cut-off form fields, odd invoice numbers, quotes, CRs and byte-order marks in lines, and starts that are nearly right.
- Callers: a stranger, another partner, removed staff, four uploads of one number or one call at once, and 40 partners at once.
- Changes under way: a dropped connection, a revoked key, a new agreement or a kill during an upload, and a review replaced during its download. Also data that's cut short, behind a link, or opened by a second server.
- Mail, over TLS to a stand-in: an outage with a restart, a refused address, a deferred one, and an invoice replaced while its mail was going.
- Size: a 2.1 GB extract (5 s, or 22 s if it's all duplicates), 20 million blank lines, an 8 MB agreement, and a sheet of 500,000 rows.

### For the owner to decide
Each of these follows a written rule, and could still hurt. All were tried, with README.md's agreement, under which the call `447700900123,6000` is allowed 10.20.

1. **A large compressed extract is sometimes disputed in full, and not refused.** One line that looks like a call is enough for a review, and compressed bytes can have one by chance. Of six gzipped extracts of 5 million calls, five got 400. The sixth got 200, since its line 198,887 of 444,305 began `0,68,`. It replaced an accepted review with one that disputes everything, and that was mailed and put on the sheet. A file with semicolons and one stray line `1,2` is disputed in full too. This is the harm that rule 10 in NOTES.md is meant to prevent. With dated calls, the sixth file got 400. Should a review take more than one readable line? This Python makes that file:

       random.seed(5); bits = random.getrandbits
       gzip.compress(b''.join(b'44%010d,%d,%d\n' % (bits(33), bits(10), bits(60)) for _ in range(5_000_000)), 1, mtime=0)

2. **A dated call can be paid twice, by billing it under a month from before calls were dated.** With dated calls from 2026-12, an invoice for 2026-12 that charges 10.00 for `447700900123,6000,2026-12-05 10:00:00` is accepted, and a second gets 409. The same line under a new number for 2026-11 is accepted, with nothing disputed. Should a month without dated calls stay open once later ones have them?
3. **An invoice with a credit is refused if we'd dispute more than its total** (the open question in NOTES.md). It needn't take a large refund or an overcharge for calls. Charging 2.04 for UK, 5.00 for `Line rental` and -5.00 for `Line rental credit` gets 400, since 5.00 of 2.04 would be disputed. Nothing is saved or mailed, so finance doesn't see that the invoice came.
4. **A credit under a destination's name hides an overcharge.** Charging 15.00 and -4.80 for UK mobile is accepted. If the 4.80 was a refund that we were owed, it's lost. The review shows only 10.20, so finance can't tell that there was a credit.
5. **Sending a number again erases the earlier review, even one for another month.** An invoice for 2026-11 had 4.80 disputed. After its number was used for 2026-12, November's sheet was empty. Likewise, a dated invoice that has been accepted, and perhaps paid, can be canceled and its calls accepted under a new number. Only the partner is told. Should finance be able to close a month?
6. **An extract is trusted.** Without dated calls, a call that's listed twice is allowed 20.40, and the same calls are accepted again under a new number. With them, a copy of a call that's one second longer counts too.
