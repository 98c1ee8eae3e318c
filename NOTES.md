# Notes

## Rules that must always hold
1. The same events give the same verdict in any order, however often each arrives, and whether they were recorded, were in the events file or both.
2. A refund removes only the days that its payment bought, as README.md and "Refunds" below read that. Those days never count as paid, unless another payment pays for them.
3. Canceling never shortens paid or gifted time.
4. Nobody is let in without a trial, a payment, a gift or a grace period to show for it.
5. A failed renewal earns a grace period. It never runs more than 14 days past the paid period or gift that earned it, however often the card fails.
6. A full paid year earns older releases for good, and nothing less does.
7. A row that's cut off never means something else, and a file that's cut off in the middle of a cell, or has rows hidden inside one, never changes anyone's verdict.
8. A file that's still being written, with no pause of a second, changes nobody's verdict, except at startup or on SIGHUP.
9. An older version of the events file never follows a newer one.
10. Once an event is answered `recorded`, every later check counts it, through any reload, crash, power cut or restart.
11. Nobody without `RECORD_TOKEN` changes anything or learns anything from `record`.
12. No request leaves a journal that can't be read back, and two servers never both write to one journal.
13. The server never writes the events file.

## Other rules
### Upgrades, trials and gifts
- An upgrade to an edition that's no higher than its payment's does nothing.
- Every trial in the file is honored, even a customer's second.
- `pro` gifts are spent before `basic` ones.
- Gifts and grace stop at 9999-12-31. A gift whose months would run past it from its own date is a bad row.

### Grace
- An upgrade raises its period's grace even if it came after the failure. A failure on a period's first day belongs to the period before it.
- A payment or an upgrade counts toward grace even if it's refunded. So it lets a gift earn grace, and if it begins after a cancellation, it can earn grace again. One that begins on the day of a cancellation counts as canceled, and a gift doesn't undo a cancellation.
- The end of a trial earns no grace.
- Paying doesn't end grace. If a `pro` renewal fails and the customer then pays for `basic`, they keep `pro` for the 14 days.
- A gift doesn't wait behind grace, so its days are spent during it.

### Refunds
- Of several refunds of one charge, the one that keeps least decides what's kept. The days that are kept are paid days like any other.
- A refund takes effect as soon as it's loaded, even if it's dated in the future.
- Trials and gifts can't be refunded; delete their rows instead.
- A payment's refunded days leave a gap, and later periods keep their dates.
- A gift dated before a refund stays where it was, unless it's waiting behind a gift that comes forward, which it follows. So a month given the day before a year is refunded begins when that year would have ended. A gift dated on or after the refund comes forward with all its days, and its grace is counted from where it then ends.

### A paid year
- The 365 paid days may have gaps between them, and a day that's paid for twice counts once.
- Paid days of `pro` also count toward a year of `basic`. Trial, gifted and grace days count toward neither.

### Denials
- Unless the customer owns older releases, a denial names whatever ended last, or says `not_started` if nothing has. The days that a refund undoes of a purchase count once the first of them has come, and end on the refund's date or the nearest of them.
- A day that several refunds cover is undone by the earliest, or on one date by the one that keeps least. Each refund's days count as a purchase of their own.
- `canceled` takes the place of `expired` and `payment_failed` from the day of a cancellation, until the customer buys again.

### The file and the datagrams
- A cell that the row's kind doesn't use has to be empty. Extra columns are ignored. Empty lines, lines of only spaces or tabs, and rows of empty cells are skipped, but count in line numbers.
- A row with several bad cells may be named by one column in the log and by another in a record's reply. The log names a cell that can't be read, then an empty `id`, then an unwanted cell, then `through`, and then the rest in order.
- A last cell of only spaces, or of `""`, is empty, so it needs a line break only if it's a refund's `through`. A lone CR inside a quoted cell counts as a line break. A file that's cut off inside a character is refused as not UTF-8, with no line named.
- A version that's renamed over before it's read is used if the next is refused or isn't still yet. But one that was seen to change at the path has to be still for its second there, since it may have been given up halfway.
- Of the versions that are waiting, the newest is read first, and only the latest 64 are kept. At most one a second is put in use, apart from SIGHUPs.
- A refused file is tried and logged again after 1, 2, 4… seconds, and at least once a minute. A pipe is read only at startup.
- The log says so if the file has been changing for 4 seconds with no version fit to read, or has lost over half its size.
- A datagram gets no reply if it's over 1,024 bytes, or if its first word isn't `check` or, with `--journal`, `record`.

### Recording
- A value that isn't printable ASCII is an invalid cell, so it gets its own column's error or reason. `name=` is an empty cell, and still counts if the name is repeated.
- Two events are the same if their cells mean the same, as `customer=7` and `customer=007` do. Replies and the journal use the plain spelling. Refunds that differ in `through` are different events, even if they undo the same days.
- `note=unmatched` goes by both files. A refund that names an upgrade is matched even if that upgrade isn't, and an upgrade inside a payment is matched even if it raises nothing.
- A record is compared with the events file in use, and not with a newer one that's refused or still loading. If that one conflicts with the record, it's refused.
- An event that the journal already has is `recorded` even while the journal can't be written. A missing journal isn't created while the server runs.
- A file that's put at the journal's path isn't taken over if it's the events file, even with the right bytes.
- After a failed save, a whole row that it may have left is removed only from a file that the server has kept locked. Anywhere else it counts as a change, since a second server may have recorded it.
- The journal's header has to name just the eight columns, in the usual order. Otherwise an edited journal is read like any events file.
- If the journal's only line has no line break and isn't the start of the header, startup exits with 2 and keeps every byte.
- A start that's refused for what's in either file leaves the journal as it was, unfinished last line included.
