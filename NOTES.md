# Notes

## Open questions
None.

## Rules that must always hold
1. We dispute only the excess: the invoiced amount less the expected amount times one plus the threshold, rounded down to a cent, and nothing if that's negative.
2. We never dispute more than was invoiced, net of credits. An invoice whose credits leave less than we'd dispute is refused, with 400 and the field `charges`.
3. No call is lost or counted twice. Each line of an extract counts toward one destination or is listed as unmatched.
4. An invoice has one review. Sending its number again replaces that review.
5. A partner sees and sends only its own invoices, nobody can send or change them without one of its keys, and only finance sets prices.
6. A partner is told the outcome of its invoice, even if the server or the mail relay was down.
7. The month's sheet and the mail give the same disputes as the saved reviews.
8. An upload never puts an invoice in a month that hasn't begun, by the server's clock in UTC.
9. A refused upload changes nothing. The earlier review, its unmatched lines and every sheet stay as they were, and no mail is sent for it.
10. An extract that has lines is only reviewed if one of them can be read as a call, so an invoice is never disputed for a file that we couldn't read at all.
11. With dated calls, no call counts twice, whether in one invoice or in two of a partner's, even if they're sent at the same moment. So no two of its invoices have spans that share a second.
12. With dated calls, no call counts outside its own month, or if it starts after its upload began.
13. A review's counts by reason add up to its unmatched lines, and agree with their list.
14. Without dated calls, a call's start and other invoices' spans make no difference to a review, its mail or the sheet.
15. A review's invoiced total is the sum of all its charges, credits included, and also the sum of its destinations' invoiced amounts. It's never below zero.
16. Adding a credit never makes a dispute larger.
17. Within the limits, a month's sheet can always be downloaded, and has every dispute of that month's saved reviews, however many invoices the month has and however few are disputed.
18. An admin can remove every earlier admin, and never themselves or a later one, so there's always an admin. The exception is that admins who were saved before this rule can't remove each other. Any admin who is added since can remove them all.
19. Someone who has been removed from the staff can't use an old session, or log in unless they're added anew, even after a restart.

## Other rules
- Rounding down happens once, at the end. The expected amount is exact until then, so a fraction of a cent goes to the partner.
- A call is rated by the second, at a price per minute, with no minimum or connection fee. It belongs to the destination with the longest prefix of its number.
- The charges for a destination that isn't in the agreement are disputed in full, if they add up to more than zero.
- A charge names its destination exactly as the agreement does. Charges for the same destination are added up in any order, credits included. Amounts have no currency.
- Each destination stands alone, so a low charge or a credit for one doesn't offset a high charge for another.
- Charges that add up to less than zero are refused before the extract is read. An invoice whose disputes come to more than its total is only refused after its extract has been rated and checked, and before the checks that are made as it's saved.
- A review leaves out a destination that had no calls, if it has no charges or they add up to exactly zero. It shows the expected amount rounded to four places.
- An invoice's number is its partner's own, and is compared exactly, so INV-1 and inv-1 are two invoices. It's 1 to 100 printable ASCII characters, with no spaces around them. Split at each `/`, `\` and `;`, it has no part that's `.` or `..`.
- Of two uploads under one number, the one that finishes last stays. It may move the invoice to any month that has begun.
- A month has to have begun both when an upload's fields are read and when it's saved, whether or not it has an agreement. An invoice that's already saved for a later month stays readable, and can be replaced by one for a month that has begun.
- An agreement may begin in any month, and any month's sheet may be downloaded.
- A month that has begun but has no agreement gets 409, and so does an upload whose agreement changes while it's being read.
- Changing an agreement doesn't change saved reviews. The partner has to send the invoice again.
- An agreement can't repeat a name or a prefix.
- Without dated calls, an extract is trusted, and only priced. A call that's listed twice counts twice, the same calls are accepted again under a new invoice number, and nothing checks that a call was made in the invoice's month.
- An extract has one call on each line, so a header or a blank line is listed as unmatched. Each line is read by itself, so a quoted cell can't go on to the next.
- An unmatched line's reason is `unreadable` (it doesn't begin with two cells of CSV, or a lone CR divides it), `bad_number` (not digits, after an optional +), `bad_seconds` (not a whole number from 0 to a week) or `no_destination`. README.md has the further reasons for dated calls.
- A start is quoted as CSV has it, like the other cells, so any spaces go inside its quotes. If only the third cell isn't CSV, the line is `bad_time`. So is a leap second, or 24:00:00.
- An upload begins when the server takes up its request, before any of its form is read.
- A duplicate has to be in order too, so a call that's repeated after a later one gets the upload refused. Lines that are unmatched for any other reason may be anywhere.
- A review lists its reasons in the order in which they first occurred.
- An upload without dated calls may replace an invoice that had them, and that frees its span.
- Overlap is checked as an upload is saved: after a change of agreement, and before the limits on a partner's invoices. Of several invoices that overlap it, the message names the first by number.
- An extract is only found to have no call once it has all been read. So a month with no agreement, a line that's too long or too many lines are refused first, each in its own way.
- The month's sheet shows the reviews as they were when its download began, and other callers are answered meanwhile. A download is cut off after an hour.
- In both sheets, a ' comes before text that a spreadsheet would run as a formula, or would change as it does 007, 1E5 and 2027-01. Numbers such as JAN-27 stay unmarked, though Excel shows them as dates.
- Every upload is mailed, whether it's accepted or disputed, unless it's replaced before its mail goes. A mail may arrive twice. `notified_at` says when the relay took it.
- A mail is tried for 30 days, or until the relay refuses its address. For 30 days after that, saving the partner tries it again.
- Partners and invoices can't be deleted. Reviews stay for good, so a partner that reaches a limit below on its total can't add any more.
- An `ADMIN_NAME` that a member of staff has adds nobody and promotes nobody, and is used up all the same. One whose `ADMIN_PASSWORD` is refused isn't used up. In both cases a server that already has staff logs a warning, and starts. Case makes no difference to a name.
- A key outlasts whoever made it, so that a partner's script keeps working. It works until it's revoked.
- An upload may have 2 GiB, 20 million lines of up to 64 KiB with their endings, and 5,000 charges, counting credits. Those above zero may add up to 10 billion, and a credit may be as large. An agreement may have 8 MiB, 5,000 destinations, prices up to 1,000 a minute with six places, and a threshold up to 100% with two.
- A partner may have 4 uploads under way, 100 invoices for a month, 2,000 in all, and 16 GiB of unmatched lines. Its saved reviews may list 1,000,000 destinations between them.
