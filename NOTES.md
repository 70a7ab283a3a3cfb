# Notes

## Rules that must always hold
1. We dispute only the excess: the invoiced amount less the expected amount times one plus the threshold, rounded down to a cent, and nothing if that's negative.
2. We never dispute more than a review's invoiced total. That total is the sum of all its charges, credits included, and also of its destinations' invoiced amounts, and it's never below zero.
3. Adding a credit never makes a dispute larger.
4. No call is lost or counted twice. Each line of an extract counts toward one destination or is listed as unmatched, and a review's counts by reason agree with that list.
5. With dated calls, a call counts only once in all of a partner's invoices, even if they're sent at the same moment, so no two of their spans share a second. It never counts outside its own month, or if it starts after its upload began.
6. An extract that has lines is only reviewed if one of them can be read as a call, so an invoice is never disputed for a file that we couldn't read at all.
7. An invoice has one review. Sending its number again replaces that review.
8. An upload never puts an invoice in a month that hasn't begun, by the server's clock in UTC.
9. A refused upload changes nothing. The earlier review, its unmatched lines and every sheet stay as they were, and no mail is sent for it.
10. A partner is told the outcome of its invoice, even if the server or the mail relay was down.
11. The mail and the month's sheet give the same disputes as the saved reviews. Within the limits, the whole sheet can always be downloaded, however many invoices the month has and however few are disputed.
12. A partner sees and sends only its own invoices, nobody can send or change them without one of its keys, and only finance sets prices.
13. An admin can remove every earlier admin, and never themselves or a later one, so there's always an admin. The exception is that admins who were saved before this rule can't remove each other. Any admin who is added since can remove them all.
14. Someone who has been removed from the staff can't use an old session, or log in unless they're added anew, even after a restart.

## Other rules

### Prices and charges
- A call is rated by the second, with no minimum or connection fee. Amounts have no currency.
- The expected amount is exact until the dispute is rounded down, so a fraction of a cent goes to the partner. A review shows it rounded to four places.
- A charge names its destination exactly as the agreement does, and those for one destination are added up. If it isn't in the agreement, any sum above zero is disputed in full.
- Each destination stands alone, so a low charge or a credit for one doesn't offset a high charge for another.
- An agreement may begin in any month. Changing it doesn't change saved reviews, so the partner has to send the invoice again.

### Extracts
- Each line is read by itself, so a quoted cell can't go on to the next, and a header or a blank line is listed as unmatched.
- An unmatched line's reason is `unreadable` (it doesn't begin with two cells of CSV, or a lone CR divides it), `bad_number` (not digits, after an optional +), `bad_seconds` (not a whole number from 0 to a week) or `no_destination`. README.md has the further reasons for dated calls. A review lists them in the order in which they first occurred.
- A start is quoted as CSV has it, like the other cells, so any spaces go inside its quotes. If only the third cell isn't CSV, the line is `bad_time`. So is a leap second, or 24:00:00.

### Uploads
- An invoice's number is its partner's own, and is compared exactly, so INV-1 and inv-1 are two invoices. It's 1 to 100 printable ASCII characters, with no spaces around them. Split at each `/`, `\` and `;`, it has no part that's `.` or `..`.
- An upload begins when the server takes up its request, before any of its form is read. Of two uploads under one number, the one that finishes last stays.
- An upload gets the first of these refusals that fits:
  1. Before its extract is read: 400 for a bad field, including charges that add up to less than zero, then 400 for a month that hasn't begun, and then 409 for a month that has no agreement.
  2. As its extract is read: 400 for a line that's too long or a dated call that can't be taken, or 413 for too many lines.
  3. Once that has all been read: 400 for an extract with no call, and then 400 for disputes that come to more than the total.
  4. As it's saved: 400 if the clock has gone back to before its month, 409 if its agreement has changed, 409 for an overlap, and then the limits on a partner's invoices.
- Of several invoices that an upload overlaps, the message names the first by number. That number isn't logged.
- An invoice that's already saved for a month that hasn't begun stays readable, and can be replaced by one for a month that has.

### Sheets and mail
- Any month's sheet may be downloaded. It shows the reviews as they were when its download began, and other callers are answered meanwhile. A download is cut off after an hour.
- In the month's sheet and the list of unmatched lines, a ' comes before text that a spreadsheet would run as a formula, or would change as it does 007, 1E5 and 2027-01. Numbers such as JAN-27 stay unmarked, though Excel shows them as dates.
- Every upload is mailed, whether it's accepted or disputed, unless it's replaced before its mail goes. A mail may arrive twice. `notified_at` says when the relay took it.
- A mail is tried for 30 days, or until the relay refuses its address. For 30 days after that, saving the partner tries it again.

### Staff
- An `ADMIN_NAME` that a member of staff has adds nobody and promotes nobody, and is used up all the same. One whose `ADMIN_PASSWORD` is refused isn't used up. In both cases a server that already has staff logs a warning, and starts. Case makes no difference to a name.

### Limits
- An upload may have 2 GiB, and 20 million lines of up to 64 KiB with their endings.
- An agreement may have 8 MiB, 5,000 destinations, prices up to 1,000 a minute with six places, and a threshold up to 100% with two.
- A partner may have 4 uploads under way, 100 invoices for a month, 2,000 in all, and 16 GiB of unmatched lines. Its saved reviews may list 1,000,000 destinations between them. Invoices can't be deleted, so a partner that reaches a limit on a total can't add any more.
