# Notes

## Open questions
SPEC.md leaves these open. Each has the answer that the program gives today.

- **Which editions are there?** `basic`, and above it `pro`.
- **How long is the grace period?** The 14 days after a paid period ends.
- **Must a paid year be unbroken?** No, any 365 paid days count. Otherwise refunding one month would also undo the other eleven.
- **Which releases are "older"?** Those dated up to the customer's latest paid day.
- **When is a prepaid year earned?** On its 365th day, and not on the day of payment.
- **Does a refunded payment leave a gap?** Yes. Later periods, and gifts that were already waiting behind it, keep their dates.
- **Whose "today"?** UTC's.
- **Who may ask?** Whoever has the one shared token, since a reply tells what a customer has bought.

## Rules that must always hold
1. A customer gets the same verdict whatever order the events were loaded in.
2. An event that arrives twice changes nothing.
3. A refund removes only the days that its payment bought.
4. Canceling never shortens time already paid for.
5. Nobody is let in without a trial, a payment, a gift or a grace period to show for it.
6. A failed renewal earns a grace period, and failing again never makes it longer.
7. A full paid year earns older releases for good, and nothing less does.
