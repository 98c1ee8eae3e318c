# Reviews

## 2027-01-07, of a1ab228
I found no wrong verdict and no lost event. There are two small bugs, both where the journal is changed under a running server. README.md tells people not to do that, but it also says what happens if they do.

### What I tried, on the built server
- 150,000 drawn customers, with partial and repeated refunds, ties and the edge of each rule, against a day-by-day model of my own. Their events were shuffled, repeated and split between the file, the journal and `record`. Every reply agreed, before and after a restart. The model left one reason open (question 5).
- Six senders racing different refunds under one id, through 40 kills and restarts with reloads. Each of 12,370 customers had one winner, and no row was lost or doubled.
- Files with a BOM, CRLF, odd quotes, repeated headers and columns, and a partial refund cut off at every byte. Odd ids, numbers and dates, wrong tokens, 1,024 and 1,025 bytes, and a stranger's flood.
- Links that are swapped or dangle, a pipe, a removed events file, a second server, and a journal that's torn, moved, replaced or can't grow.
- A million events (1.4 s, and about 600 MB at most over five reloads), and a century of partial refunds (0.2 s a check).

I didn't try a real power cut, or midnight.

### Bugs, worst first
Both start with `--journal j.csv`, an events file with no rows, and a journal that has the header and `p1,1,2026-10-01,payment,pro,2027-09-30,,`. "Record N" is `record RECORD_TOKEN id=p1 customer=N date=2026-10-01 kind=payment edition=pro through=2027-09-30`.

**1. An edit of the journal that keeps its length goes unnoticed.**
- Input: Record 2. Then overwrite the journal in place, changing customer 1's `2027-09-30` to `2026-10-30`. Record 3.
- Right answer: `rejected customer=3 id=p1 reason=not_saved`, with the cause in the log. README.md says so of a journal that's changed under a running server, and that's the reply if the edit comes before the run's first record.
- What it did: `recorded customer=3 id=p1`, and nothing was logged. Customer 1 was allowed through 2027-09-30 until the next restart, and then denied for `expired`. With `payment` changed to `paymant` instead, records were still acknowledged, and the next start exited with 2.

**2. A journal that's put back is often still refused, so nothing is recorded until a restart.**
- Input: Record 2, and copy the journal. Add a row to the journal by hand, and record 3, which is rightly `not_saved`. Rename the copy over the journal, and record 3 again.
- Right answer: `recorded customer=3 id=p1`. README.md says that events are `not_saved` "until it's put back", and it has just the bytes that the server left.
- What it did: `not_saved` on each of four tries, logging "it has changed since it was read". The same happens if the journal is moved away and copied back. Before the run's first record, it also happens if the edit is undone in place, or after a mere `touch j.csv`.

### For the owner to decide
The documents name or allow each of these, but each could hurt a customer. I saw them all on 2027-01-07. "The year" is a payment for `pro` from 2026-10-01 through 2027-09-30.

1. **A cut-off file can now turn a partial refund into a whole one.** That needs `through` to be the last column, which the events file accepts. With the header `id,customer,date,kind,edition,months,refunds,through`, the year, and a last row cut to `r1,1,2027-01-06,refund,,,p1,`, the file loads. The customer is denied for `refunded`, though the whole row kept them through 2027-01-31. README.md names a cut after the last comma as a gap, but until this ticket such a row either lost nothing or was refused. The usual order is safe. Should that last row need a line break?
2. **Grace stays at the end of the period as it was bought** (the first open question in NOTES.md). If the year is kept through 2026-12-31 and a payment fails on 2027-01-01, there's no grace. It cuts the other way too. Someone who bought `pro` for 2026, kept it through April, and paid for `basic` in December gets `pro` through 2027-01-14 when that `basic` renewal fails.
3. **A gift waits behind days that were given back.** With the year, a gifted month dated 2026-12-01, and a refund dated 2026-12-20 through 2026-12-31, the customer is denied today, and their month begins on 2027-10-01. That's the settled rule, but it now reaches anyone who leaves early with a gift in hand.
4. **A mistaken refund can't be corrected by `record`.** If `through` is left out or has the wrong year, the customer is locked out at once, and a second refund with the right date changes nothing. The row has to be edited, with the server stopped if it's in the journal.
5. **Does a refunded payment count as buying again, for `canceled`?** Someone who cancels, pays again, has that payment wholly refunded and then lapses is denied for `canceled`. If that payment earned grace, it's `payment_failed`. NOTES.md only says "until the customer buys again". Nobody's access depends on it.
6. **A journal that's deleted or emptied under the server loses its events quietly.** A resent event is still answered `recorded`, and the next start begins an empty journal with no warning, so those customers are unknown.
7. **The stall in README.md is still there.** With a thousand each of overlapping payments, upgrades and gifts, a check got no reply. With 300 of each it took 0.8 s.

## 2027-01-07, of 63481ff
The code is the same as in the review above, so its bugs and questions stand. I looked where it didn't, mostly at how the events file is taken up. There are two bugs there, and the first gives wrong verdicts for a while. I found no other wrong verdict.

### What I tried, on the built server
- The events file written slowly, renamed over at several rates, changed during startup, mended after a minute of refusals, reached through a folder's swapped link, and linked to the journal.
- Midnight, with the server's clock shifted and `TZ` set. A paid period, grace and a partial refund ended, and a gift and a paid year began, at 00:00 UTC.
- Syncs that took a second each, while checks took 3 ms at most, and syncs and cuts that failed. Just the `recorded` events counted, before and after a restart. The same held through 25 stops by SIGTERM or SIGINT amid records.
- Empty and 65 KB datagrams, callers that leave before their reply, IPv6, a port in use, closed or full output, tokens that aren't ASCII, and journals with a BOM, CRLF or trailing zeros.
- 300 reloads, a third of them bad, with no growth in memory or open files, and 60,000 records amid reloads, with no slowing. One customer with ten years of daily payments, upgrades and refunds, or 3,000 gifts, took about 0.1 s a check or less.

I didn't try a real power cut, or any address but loopback.

### Bugs, worst first
The files were on ext4. "A year for N" is the row `p1,N,2026-10-01,payment,pro,2027-09-30,,`, and checks are for a release dated 2027-01-01.

**1. If the old events file is moved aside first, the new one is used while it's still being written.** That's what `mv e.csv e.csv.bak; exporter > e.csv` does.
- Input: The file has the header, a year for 2, a year for each of 100 to 127, a year for 1, and `r1,2,2026-10-02,refund,,,,p1`. Move it to `e.csv.bak`, and write the same rows to `e.csv`, one every 0.1 s. Check customers 1 and 2 meanwhile.
- Right answer: 1 is allowed for `paid`, and 2 is denied for `refunded`, throughout. README.md says that a file that's written in place "is read only once it has been still for a second", and this one never was. Those are the replies if it isn't moved first.
- What it did: In five runs of five, it took up the part that had been written. Customer 1 was denied for `unknown_customer`, and customer 2 was allowed `pro` for `paid`. In a run that I timed, that began after 0.6 s and lasted until 1.7 s after the last row. The log had `reload: done`, and a warning that the file had shrunk.

**2. An events file that's often replaced by a rename may not be taken up until that stops.**
- Input: Start with just the header. Every 0.25 s, add a year for the next customer to a copy, `e.csv.new`, and rename that over `e.csv`. Every version is whole and good.
- Right answer: Each customer is allowed within a few seconds. README.md promises that, and renaming is the way that it recommends.
- What it did: After a minute, 239 of the 240 customers still weren't allowed. The log said once that "a file keeps changing". They got in a second after the renames stopped. In three runs of 20 s, the longest waits were 20, 19 and 10 s, and with a rename every 0.5 s it was 19 s. Five renames a second, or renames at random times, waited under 4 s.
- A large file needs fewer. With a million rows and a rename every second, no version was taken up in 40 s, and the log kept saying "a file changed while it was read".

### For the owner to decide
The documents name or allow the first two, and are silent on the others.

1. **A recorded event is removed if an edit drops the journal's last line break.** Record a payment, stop the server, and save the journal without its final line break, as a script that joins lines would. The next start removes that row, and the customer is unknown. It's the rule that the ticket asked for, but the log then has the only copy, and the backend won't resend. Should removed lines be kept in a file?
2. **Nothing warns of an unmatched row in the events file,** as `note=unmatched` does for a record. A refund of `P1`, or of `p1` with a no-break space after it, leaves the customer with `p1`'s year. An upgrade that's dated in a gifted month leaves them with `basic`. Should a load log those rows?
3. **An edit in place that keeps the events file's size and modification time is missed,** as can happen with `cp -p`. After I changed `2027-09-30` to `2026-10-30` that way, the customer was allowed until I sent SIGHUP.
4. **If the journal is a link to a missing file in another folder, that folder isn't synced.** With `j.csv` linked to `sub/real.csv`, strace shows syncs of the new file and of the link's folder, and none of `sub`. On some file systems a power cut could then lose the new journal. I saw no loss.
