# Notes

## Open questions
SPEC.md leaves these open. Each has the answer that the program gives today.

- **Which editions are there?** `basic`, and above it `pro`.
- **How long is the grace period?** The 14 days after a paid period ends.
- **Which failed payments earn grace?** Only one near the end of a paid period. A failure at the end of a trial earns none, and nor does a subscriber's renewal that was put off behind a gifted month. Gifted days are also spent during grace. The alternative is to count grace from the end of a gift or a trial too.
- **Does paying end grace?** No. If a `pro` renewal fails and the customer then pays for `basic`, they keep `pro` for the 14 days. The alternative is to stop grace when the next period begins.
- **Must a paid year be unbroken?** No, any 365 paid days count. Otherwise refunding one month would also undo the other eleven.
- **Which releases are "older"?** Those dated up to the customer's latest paid day.
- **When is a prepaid year earned?** On its 365th day, and not on the day of payment.
- **Does a refunded payment leave a gap?** Yes. Later periods keep their dates, and a gift that was already waiting behind it still waits. So a month given the day before a year is refunded begins when that year would have ended. Dating the gift on or after the refund avoids that.
- **What about a gift dated on or after a refund?** It doesn't wait for the refunded days. So a refund that arrives late can bring it forward, along with any gifts behind it. Read strictly, that bends rule 3. With November 20 to December 19 paid and a month given on November 25, the expiry is January 18, and a refund dated November 24 makes it December 24. The gift still gives all its days. The alternatives are for such a gift to wait out days that the customer no longer has, or for gifts never to wait, which wastes one that's dated in paid time.
- **Does a refunded period still earn grace?** Yes, if its renewal fails, since rule 3 lets a refund take no other days. A `cancel` dated in that period rules it out. A refunded upgrade doesn't raise the grace, unless its refund is dated after the failure.
- **Does a refund take anything that rested on its days?** An upgrade of those days goes with them, and they stop counting toward a paid year, even one that was complete.
- **Is a refunded double charge a reason to deny?** Yes, if its refund is dated on or after the period's last day. The denial then says `refunded`, where `expired` would be as true.
- **Should the file be held to more than CSV?** It isn't, so two slips can't be told from good files. A last row that's cut off in its last cell is believed, so a refund of `p12` could undo `p1`. And all that's between two stray quotes in an extra column is one cell, rows included. The alternative is to require a final line break and to refuse line breaks in cells.
- **Whose "today"?** UTC's.
- **Who may ask?** Whoever has the one shared token, since a reply tells what a customer has bought.

## Rules that must always hold
1. A customer gets the same verdict whatever order the events were loaded in.
2. An event that arrives twice changes nothing.
3. A refund removes only the days that its payment bought.
4. Canceling never shortens time already paid for.
5. Nobody is let in without a trial, a payment, a gift or a grace period to show for it.
6. A failed renewal earns a grace period, and failing again never makes it longer.
7. A full paid year earns older releases for good, and nothing less does.

## Other rules
- A refund takes effect as soon as it's loaded, even if it's dated in the future.
- A refund or an upgrade whose payment isn't in the file does nothing until that arrives. Trials and gifts can't be refunded; delete their rows instead.
- An upgrade to an edition that's no higher than its payment's does nothing.
- Every trial in the file is honored, even a customer's second.
- Grace is in the edition that the period ended in, upgrades included, even one that came after the failure. A failure on a period's first day belongs to the period before it.
- A payment or an upgrade that begins after a cancellation can earn grace again, even if it's refunded. One that begins on the same day counts as canceled.
- Paid days of `pro` also count toward a year of `basic`. Trial, gifted and grace days count toward neither, and a day paid for twice counts once.
- While a subscription, trial, gift or grace lasts, any release is allowed.
- A denial says `release_too_new` if the customer owns older releases. Otherwise it names whatever ended last, or says `not_started` if nothing has. A refunded purchase counts once its first day has come, and ends on its refund's date or the nearest of its own days.
- `canceled` takes the place of `expired` and `payment_failed` from the day of a cancellation, until the customer buys again.
- A cell that the row's kind doesn't use has to be empty. Extra columns are ignored. Empty lines and rows of empty cells are skipped, but a line of only spaces is a bad row.
- A datagram gets no reply if it's over 1,024 bytes, or if its first word isn't `check`.
- Gifts of one edition are spent in order of date, and `pro` gifts before `basic` ones.
- Gifts and grace stop at 9999-12-31. A gift whose months would run past it from its own date is a bad row.
