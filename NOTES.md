# Notes

## Open questions
- **What does "rounded down" apply to?** We round the whole result, once: invoiced − expected × (1 + threshold). The expected amount is exact until then, so a fraction of a cent goes to the partner. Rounding each call, or the expected amount, could dispute a different number of cents.
- **What's in an extract?** The spec gives no format. We take one call on each line, with no header: the number called, and then the seconds. A header or a blank line is listed as unmatched, so the two counts add up to the file's own number of lines.
- **Is the extract to be trusted?** We only price it. A call that's listed twice counts twice, and nothing checks that a call was made in the invoice's month.
- **How is a call rated?** By the second, at a price per minute, with no minimum or connection fee. It belongs to the destination with the longest prefix of its number.
- **What about a charge for a destination that isn't in the agreement?** Nothing is expected for it, so all of it is disputed.

## Rules that must always hold
1. We dispute only the excess: the invoiced amount less the expected amount times one plus the threshold, rounded down to a cent, and nothing if that's negative.
2. We never dispute more than was invoiced.
3. No call is lost or counted twice. Each line of an extract counts toward one destination or is listed as unmatched.
4. An invoice has one review. Sending its number again replaces that review.
5. A partner sees and sends only its own invoices, and only finance sets prices.
6. A partner is told the outcome of its invoice, even if the server or the mail relay was down.
