# Subscription Standing Check

This server tells your app's backend which edition of the app a customer may use today, `basic` or `pro`. You keep a CSV file of trials, payments, upgrades, refunds and gifted months. The backend sends a customer number and a release date over UDP, and gets back a verdict, its reason and its expiry. The verdict is the same even if the events arrived late, twice or out of order.

## Your first check
Run these lines in bash, from this folder. They build the server, start it on [sample.csv](sample.csv), and ask whether customer 1042 may use the release of October 1, 2025.

    stet build
    export TOKEN=change-me-0123456789
    tmp/main --listen 127.0.0.1:7070 --events sample.csv &
    sleep 1

    exec 3<>/dev/udp/127.0.0.1/7070
    echo "check $TOKEN 1042 2025-10-01" >&3; timeout 2 head -n1 <&3
    # allow customer=1042 release=2025-10-01 edition=pro reason=paid_year expires=never

    kill $!; wait $!

That customer paid for all of 2025, so they keep its releases for good. For real use, choose a random TOKEN of 16 to 256 bytes, with no spaces.

## Recording your first event
With `--journal FILE`, the backend can send events too, and the server saves them in that file. That needs a RECORD_TOKEN, which has TOKEN's limits and must differ from it. Neither token does the other's job. These lines record a past year's payment for a new customer, and then check that it counts.

    export TOKEN=change-me-0123456789 RECORD_TOKEN=change-me-9876543210
    tmp/main --listen 127.0.0.1:7070 --events sample.csv --journal tmp/journal.csv &
    sleep 1

    exec 3<>/dev/udp/127.0.0.1/7070
    event='id=p1 customer=7 date=2025-01-01 kind=payment edition=basic through=2025-12-31'
    echo "record $RECORD_TOKEN $event" >&3; timeout 2 head -n1 <&3
    # recorded customer=7 id=p1
    echo "check $TOKEN 7 2025-10-01" >&3; timeout 2 head -n1 <&3
    # allow customer=7 release=2025-10-01 edition=basic reason=paid_year expires=never

    kill $!; wait $!

## Checks
A check is one datagram, `check TOKEN CUSTOMER RELEASE_DATE`, and its reply is one line. Asking changes nothing, so ask again if no reply comes. On 2027-01-06, sample.csv gives these replies:

    allow customer=3001 release=2027-01-01 edition=pro reason=upgraded expires=2027-12-31
    allow customer=4500 release=2027-01-01 edition=basic reason=grace expires=2027-01-14
    deny customer=1042 release=2027-01-01 edition=none reason=release_too_new expires=none

| Reply | Reasons |
|-|-|
| `allow` | `paid_year`, `upgraded`, `paid`, `gift`, `trial`, `grace`. The highest edition wins, and then the first of these |
| `deny` | `unknown_customer`, `not_started`, `trial_ended`, `gift_ended`, `expired`, `payment_failed`, `canceled`, `refunded`, `release_too_new` |
| `error` | `bad_request`, `bad_token`, `bad_customer`, `bad_release`, as in `error bad_token` |

`expires` is the last day (UTC) of the unbroken run of paid, gifted, trial and grace days in that edition or a higher one. While that run lasts, any release is allowed. Once 365 paid days of an edition have come, the customer keeps it for good for every release dated up to their latest paid day of it. The reason is then `paid_year`, and the expiry is `never`.

## The events file
The file is a CSV with the header of sample.csv. Every row has an `id`, a `customer` number, a `date` and a `kind`.

| Kind | Other cells | What it does |
|-|-|-|
| `trial` | `edition`, `through` | Gives `basic` or `pro` from `date` through `through` |
| `payment` | `edition`, `through` | The same, as paid days. `date` is the first day paid for, even if the card was charged earlier |
| `upgrade` | `edition` | Raises the rest of the paid period that `date` falls in |
| `gift` | `edition`, `months` | Gives as many days as those months have from `date`. They're spent only on days when no trial, payment or other gift gives that much |
| `refund` | `refunds`, and perhaps `through` | Undoes that customer's payment or upgrade with this id: its days after `through`, or all of it if that's empty |
| `failed_payment` | | Gives the 14 days after a paid period or a gift, if it's dated in those or in the 7 before them. A gift earns them only if a payment has begun by its last day |
| `cancel` | | Ends grace from `date` on, for the paid periods that have begun by then, and for any gift unless the customer buys again by its last day |

In sample.csv, customer 5120 leaves four months into a year, and gets the other eight back:

    p5,5120,2026-10-01,payment,pro,2027-09-30,,
    r5,5120,2027-01-06,refund,,2027-01-31,,p5

They're allowed through 2027-01-31, and are then denied for `refunded`. A refund's `through` is the last day that's kept, and may be any date, so a refund may undo all of a charge's days or none. An upgrade of a payment's refunded days goes with them. On an upgrade's refunded days, the customer has the payment's edition.

To change the file, rename a finished copy over it. The server takes up a changed file once it has been still for a second, however it came to that path. Startup and SIGHUP read it at once.

One bad row refuses the whole file, and the log names its line. At startup the server then exits with 2, and later it keeps the last good file in use. These are refused too, so that damage can't change a verdict:
- One customer has two different events under one id, in this file or between it and the journal. The log names both lines.
- The last row has no line break, and ends in a cell that has text or in a refund's empty `through`. It may have been cut off.
- A cell has a line break inside it, since two stray quotes would hide the rows between them. Quoted cells on one line are fine.

## Records and the journal
A record is one datagram, `record RECORD_TOKEN NAME=VALUE…`. The names are the events file's columns, in any order, and its rules for cells apply. A name that's left out is an empty cell. A value is printable ASCII without spaces, and begins after the first `=`. The reply is the first of these that applies:

| Reply | When |
|-|-|
| `error bad_token` | The token is missing or wrong |
| `error bad_request` | A word has no `=`, or a name is unknown or repeated |
| `error bad_id`, `error bad_customer` | That cell is missing or invalid |
| `rejected customer=2 id=p1 reason=bad_date` | That cell is missing, invalid or unwanted. Likewise for `kind`, `edition`, `through`, `months` and `refunds`, in that order |
| `rejected … reason=conflict` | The customer has a different event under that id, in the journal or the events file in use |
| `rejected … reason=not_saved` | The journal couldn't be written, and the log says why. Send it again |
| `recorded customer=2 id=p1` | It's on the disk, and every later check counts it |

The server adds ` note=unmatched` for a refund that names none of the customer's payments or upgrades, or an upgrade that's dated in none of their payments. The event still counts once its payment arrives. Sending an event again is safe and adds no row, so do that if no reply comes.

The journal is an events file with the usual header and a row for each recorded event, and customers are judged by both files together. At startup, the server creates the journal if it's missing or empty, and logs and removes a last line that has no line break. It exits with 2, and leaves the journal alone, if that has any other damage or another header, is the events file, or is in use by another server.

Edit the journal only while the server is stopped. If it's changed or moved under a running one, new events are `not_saved`, the log says why, and the file is left alone. Recording goes on after a restart, or once the file at that path has just the bytes that the server left and no other server is using it.

## Limits
**The network**
- Datagrams aren't encrypted or signed, so listen on loopback or a private network.

**Mistakes in events**
- A mistaken refund can't be corrected by `record`, since a second refund never gives days back. Edit or delete the refund's row instead, in each file that has it. For the journal, stop the server first, and keep the last line break. Make sure that the backend doesn't send a deleted refund again.
- An unmatched refund or upgrade in the events file isn't logged. So a refund with a misspelled id does nothing, and you aren't told.

**The events file**
- A file with no events needs its header. The blank line that the log suggests for an empty file isn't enough.
- A file that's cut off between rows can't be told from a whole one. So a writer that dies, or pauses for a second, can leave a half-written file in use.
- A change in place that keeps the size and the modification time needs a SIGHUP.
- However often the file is renamed over, each good version or a later one is in use within about three seconds, plus the time that loading takes. But the server looks 20 times a second, so it may miss a version that's there for under 50 ms.

**The journal**
- A journal that's deleted or emptied under the server loses its events at the next start, with no warning.
- An edit that drops the journal's last line break loses that row at the next start.
- If a failing disk also refuses to undo a write, a `not_saved` event may count after a restart.
- A copy that's put at the journal's path is locked only at the next new event, so a second server can take it until then.
- The server compares the journal's bytes only if the file's identity, size or times have changed. So it may miss an edit that keeps the length and comes during a save, or that keeps the modification time too, as one within a tick of the disk's clock does.

**Time and memory**
- A million events load in a second or two, and take up to 700 MB during a reload. A million in both files take about 1 GB.
- Checks are answered one at a time, and each replays its customer's whole history, so a huge one holds up the rest. A century of eventful months takes 0.3 s. Overlapping payments cost far more: one customer with a thousand of them, a thousand upgrades and a thousand gifts stalls the server for 10 s at each check, and gets no reply.
- Events are saved one at a time, with two syncs each. A thousand in a row take about a second, with a million in either file or both. Comparing a journal of a million rows holds up checks for about 0.1 s.

## What's proved
These hold for any list of events. The proofs begin after the files have been parsed, and take today's date as given.

Below, a purchase is a payment or an upgrade that raises one. A period is all the days that a payment bought, even if some or all of them were refunded.

**The verdict**
- The same events give the same verdict, reason and expiry, in any order and however often each is repeated, and however they're split between the events file and the journal. A customer is judged by all of their own events, and by nobody else's.
- A customer is allowed an edition exactly when a payment, an upgrade, a trial, a gift, grace or a paid year gives that one or a higher one. The reason is the first in the table above that applies, and the expiry is exact.
- A paid day is allowed in at least the edition that was paid for, whatever was canceled. It stops being paid only if a refund undoes that day of the payment, or of the upgrade for that edition. A refunded day never counts as paid, unless another purchase pays for it.
- If a period's renewal fails, its grace is exactly the 14 days after it, in the edition that it ended in. Grace stops when the customer cancels, unless they upgrade afterward. A refund neither shortens it nor moves it to the days after `through`.
- A gift's grace is exactly the 14 days after the last day that it's spent on, in its edition, if a payment had begun by then and one failed within the dates above. It stops at the first cancellation since the latest purchase that had begun by that last day.
- However often the card fails, no day of grace is more than 14 days past a period or a gifted day, and none goes to a customer who was never charged.
- A gift is spent on the first days, from its date, on which no trial, purchase or gift ahead of it gives as much. It still waits behind refunded days if the refund is dated after the gift.
- Gifts never give more days than they're worth. They've given every one by the time that all trials, periods and gifts have run out.
- `paid_year` is given only after 365 paid days, and only for releases up to the latest one. Whoever has earned it keeps those releases for good, unless a refund undoes the days that earned them.
- The events bear out a denial's reason. For instance:
  - `trial_ended`: a trial gave the last day that the customer had.
  - `canceled`: they've canceled, and any payment that has begun since is wholly refunded.
  - `refunded`: a purchase's refunded days have begun, at least one of them is no longer paid for in that edition or a higher one, and the customer has had nothing since that period ended.
- A denial says `release_too_new` exactly when the customer owns older releases, and `unknown_customer` exactly when they have no events.

**When one more event is loaded**
- A cancellation gives nothing, and takes away nothing but grace, from its own date on. Any other verdict that allows keeps its edition and its reason, and its expiry moves only to stop before a day of grace.
- A refund can take away only these three things. Every other day keeps its edition, and the expiry never stops just before one.
  - The days that it undoes, and a paid year if any of them have come.
  - The higher edition that an upgrade gave to grace, if the refund undoes that upgrade's last day and is dated on or before the failure.
  - The old dates of gifted days and their grace, if a gift dated on or after the refund was waiting behind the refunded days and so comes forward.

**The datagrams**
- A check without the token gets `error bad_request`, `error bad_token` or no reply, and which one doesn't depend on anyone's events, the date or the token. "Without the token" means that the request's second word has a different SHA-256 hash. Nothing is proved about how long a reply takes.
- A well-formed check with the token is answered from that customer's verdict, with a line that starts with `allow` or `deny` to match. Working out a check's reply never panics, though it could run out of time or memory.
- A record without the record token gets `error bad_token`, and nothing is saved for it.
- The server counts a sent event only after its row and line break have been written and synced, and adding one loses no other. That `recorded` is sent only for such an event, and that its row is read back at the next start, are only tested.
- Answering a request sends at most one datagram, which is its reply, to the sender that it came with. No other code replies to anyone. Pairing each request with its sender, and answering it just once, are only tested.

## What's only tested
- The tests read events files, and check their cells, the days in a gift's months, and that blank lines are skipped. They check that a bad, contradictory, cut-off or hidden row is refused by its line. Drawn files are cut off at every byte, and given stray quotes, line breaks and blank lines anywhere.
- They check when a changed events file is taken up, and what's logged about it. They draw slow and abandoned exports, and good and bad versions that are renamed in at any pace. A script renames a million rows over the built server's file.
- They check the wording and order of the replies to records, including conflicts and `note=unmatched`. They also check that a good event is accepted and gets just one row, that sent cells follow the file's rules, and that their row reads back.
- They check the journal's lock and its recovery at startup, and that recorded events outlast reloads, kills, power cuts and a failing disk. They race records with each other and with a reload. They also draw changes to a running server's journal, which have to stop recording until the bytes are put back.
- They check that a check's reply prints the verdict's edition, reason and expiry, and which error a malformed check gets.
- They check which reason a denial gives when several are true, that a refund that undoes no day doesn't sway that choice, and that gifts of one edition are spent in order of date.
- They check that the server uses the tokens that it was given, the latest good file, the journal's events and UTC's date, that it really sends its replies, and that it keeps its limits on sizes.

Drawn histories are compared with a slow model on every day. They're also written out as rows, shuffled, repeated, mixed with other customers' and split between the two files, and then compared by their reply lines. Other tests run the real server on a simulated network and disk, and the scripts in test/ run the built one.

To run the proofs and all the tests, use `stet prove --thorough` and `stet test --thorough --scripts`. [NOTES.md](NOTES.md) has the finer rules, and [AGENTS.md](AGENTS.md) has a map of the code.
