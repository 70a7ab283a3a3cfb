# Reviews

## 2027-01-07, after credits (46df962)
**No bug found.** The built server did what SPEC.md, README.md and NOTES.md say, in all of these:
- Money: the ticket's invoices, each edge of the limits on charges, oddly written amounts, and 600 random invoices with credits against exact fractions, with their sheet read after a kill.
- Input: repeated, late and cut-off form fields, odd invoice numbers, quotes, CRs and byte-order marks in lines, and starts that are nearly right.
- Callers: a stranger, another partner, removed staff, four uploads of one number or one call at once, and 40 partners at once.
- Changes under way: a dropped connection, a revoked key, a new agreement or a kill during an upload, and a review replaced during its download. Also data that's cut short, behind a link, or opened by a second server.
- Mail, over TLS to a stand-in: an outage with a restart, a refused address, a deferred one, and an invoice replaced while its mail was going.
- Size: a 2.1 GB extract (5 s, or 22 s if it's all duplicates), 20 million blank lines, an 8 MB agreement, and a sheet of 500,000 rows.

### For the owner to decide
Each of these follows a written rule, and could still hurt. All were tried, with README.md's agreement, under which the call `447700900123,6000` is allowed 10.20.

1. **A large compressed extract is sometimes disputed in full, and not refused.** One line that looks like a call is enough for a review, and compressed bytes can have one by chance. Of six gzipped extracts of 5 million calls, five got 400. The sixth got 200, since its line 198,887 of 444,305 began `0,68,`. It replaced an accepted review with one that disputes everything, and that was mailed and put on the sheet. A file with semicolons and one stray line `1,2` is disputed in full too. This is the harm that rule 10 in NOTES.md is meant to prevent. With dated calls, the sixth file got 400. Should a review take more than one readable line? This Python makes that file:

       random.seed(5); bits = random.getrandbits
       gzip.compress(b''.join(b'44%010d,%d,%d\n' % (bits(33), bits(10), bits(60)) for _ in range(5_000_000)), 1, mtime=0)

2. **A dated call can be paid twice, by billing it under a month from before calls were dated.** With dated calls from 2026-12, an invoice for 2026-12 that charges 10.00 for `447700900123,6000,2026-12-05 10:00:00` is accepted, and a second gets 409. The same line under a new number for 2026-11 is accepted, with nothing disputed. Should a month without dated calls stay open once later ones have them?
3. **An invoice with a credit is refused if we'd dispute more than its total** (the open question in NOTES.md). It needn't take a large refund or an overcharge for calls. Charging 2.04 for UK, 5.00 for `Line rental` and -5.00 for `Line rental credit` gets 400, since 5.00 of 2.04 would be disputed. Nothing is saved or mailed, so finance doesn't see that the invoice came.
4. **A credit under a destination's name hides an overcharge.** Charging 15.00 and -4.80 for UK mobile is accepted. If the 4.80 was a refund that we were owed, it's lost. The review shows only 10.20, so finance can't tell that there was a credit.
5. **Sending a number again erases the earlier review, even one for another month.** An invoice for 2026-11 had 4.80 disputed. After its number was used for 2026-12, November's sheet was empty. Likewise, a dated invoice that has been accepted, and perhaps paid, can be canceled and its calls accepted under a new number. Only the partner is told. Should finance be able to close a month?
6. **An extract is trusted.** Without dated calls, a call that's listed twice is allowed 20.40, and the same calls are accepted again under a new number. With them, a copy of a call that's one second longer counts too.
