# Notes

## Open questions
- **What does "rounded down" apply to?** We round the whole result, once: invoiced − expected × (1 + threshold). The expected amount is exact until then, so a fraction of a cent goes to the partner. Rounding each call, or the expected amount, could dispute a different number of cents.
- **What's in an extract?** The spec gives no format. We take one call on each line, with no header: the number called, and then the seconds. A header or a blank line is listed as unmatched, so the two counts add up to the file's own number of lines.
- **Is the extract to be trusted?** We only price it. A call that's listed twice counts twice, the same calls are accepted again under a new invoice number, and nothing checks that a call was made in the invoice's month. So a partner can make any charge pass by padding its extract. Catching repeats would take an id for each call.
- **How is a call rated?** By the second, at a price per minute, with no minimum or connection fee. It belongs to the destination with the longest prefix of its number.
- **What about a charge for a destination that isn't in the agreement?** Nothing is expected for it, so all of it is disputed.
- **May an invoice move to any month?** Today it may, even to 9999-12, which takes its disputes off the sheet that finance looks at. Only the latest review is kept. We could refuse a month that hasn't begun, or a change of month.
- **Should a key end with the member of staff who made it?** Today it doesn't, so that a partner's script keeps working. But whoever makes a key sees it, and can send or replace that partner's invoices with it, even after leaving.
- **Should an extract with no readable line be refused?** Today it's reviewed, so a file in UTF-16 or with semicolons has its whole invoice disputed, and replaces any earlier review.
- **Should the sheet protect numbers such as JAN-27?** Excel shows those as dates. We could put a ' before every invoice number that has a digit, but Excel would show that too, as in 'INV-1.
- **What happens to old invoices?** They stay in memory for good, so a partner that reaches a limit below can't send any more. Billing 5,000 destinations takes 16 years to get there if it's monthly, and under 4 if it's weekly. Going further means deleting old reviews, or keeping them on disk.

## Rules that must always hold
1. We dispute only the excess: the invoiced amount less the expected amount times one plus the threshold, rounded down to a cent, and nothing if that's negative.
2. We never dispute more than was invoiced.
3. No call is lost or counted twice. Each line of an extract counts toward one destination or is listed as unmatched.
4. An invoice has one review. Sending its number again replaces that review.
5. A partner sees and sends only its own invoices, nobody can send or change them without one of its keys, and only finance sets prices.
6. A partner is told the outcome of its invoice, even if the server or the mail relay was down.
7. The month's sheet and the mail give the same disputes as the saved reviews.

## Other rules
- A charge names its destination exactly as the agreement does. Charges for the same destination are added up, and none can be negative. Amounts have no currency.
- Each destination stands alone, so a low charge for one doesn't offset a high one for another.
- A review leaves out destinations that had no calls and no charge. It shows the expected amount rounded to four places.
- An invoice's number is its partner's own, and is compared exactly, so INV-1 and inv-1 are two invoices. It's 1 to 100 printable ASCII characters, with no spaces around them. Split at each `/`, `\` and `;`, it has no part that's `.` or `..`.
- Of two uploads under one number, the one that finishes last stays. It may move the invoice to another month. A refused upload leaves the earlier review as it was.
- A month with no agreement gets 409, and so does an upload whose agreement changes while it's being read.
- Changing an agreement doesn't change saved reviews. The partner has to send the invoice again.
- An agreement can't repeat a name or a prefix.
- Each line of an extract is read by itself, so a quoted cell can't go on to the next.
- An unmatched line's reason is `unreadable` (it doesn't begin with two cells of CSV, or a lone CR divides it), `bad_number` (not digits, after an optional +), `bad_seconds` (not a whole number from 0 to a week) or `no_destination`.
- The month's sheet shows the reviews as they were when its download began. A download is cut off after an hour.
- In both sheets, a ' comes before text that a spreadsheet would run as a formula, or would change as it does 007, 1E5 and 2027-01.
- Every upload is mailed, whether it's accepted or disputed, unless it's replaced before its mail goes. A mail may arrive twice. `notified_at` says when the relay took it.
- A mail is tried for 30 days, or until the relay refuses its address. For 30 days after that, saving the partner tries it again.
- Partners and invoices can't be deleted. A key works until it's revoked, even if whoever made it is removed.
- An upload may have 2 GiB, 20 million lines of up to 64 KiB with their endings, and 5,000 charges that add up to 10 billion. An agreement may have 8 MiB, 5,000 destinations, prices up to 1,000 a minute with six places, and a threshold up to 100% with two.
- A partner may have 4 uploads under way, 100 invoices for a month, 2,000 in all, and 16 GiB of unmatched lines. Its saved reviews may list 1,000,000 destinations between them.
