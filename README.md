# Subscription Standing Check

A UDP server that works out which edition a subscriber may use today, from a file of billing events that may have arrived late, twice or out of order.

    stet build
    TOKEN=change-me-0123456789 tmp/main --listen 127.0.0.1:7070 --events sample.csv

Then, from bash:

    exec 3<>/dev/udp/127.0.0.1/7070
    echo 'check change-me-0123456789 1042 2025-10-01' >&3; timeout 2 head -n1 <&3
    # allow customer=1042 release=2025-10-01 edition=pro reason=paid_year expires=never

Choose a random TOKEN of 16 to 256 bytes, with no spaces. Datagrams aren't encrypted or signed, so listen on loopback or a private network.

## The protocol
A request is one datagram, `check TOKEN CUSTOMER RELEASE_DATE`, and its reply is one line. Asking changes nothing, so ask again if no reply comes. On 2027-01-06, sample.csv gives:

    allow customer=3001 release=2027-01-01 edition=pro reason=upgraded expires=2027-12-31
    allow customer=4500 release=2027-01-01 edition=basic reason=grace expires=2027-01-14
    deny customer=1042 release=2027-01-01 edition=none reason=release_too_new expires=none

| Reply | Reasons |
|-|-|
| `allow` | `paid_year`, `upgraded`, `paid`, `gift`, `trial`, `grace`. The highest edition wins, and then the first of these |
| `deny` | `unknown_customer`, `not_started`, `trial_ended`, `gift_ended`, `expired`, `payment_failed`, `canceled`, `refunded`, `release_too_new` |
| `error` | `bad_request`, `bad_token`, `bad_customer`, `bad_release`, as in `error bad_token` |

`expires` is the last day (UTC) of the unbroken run of paid, gifted, trial and grace days in that edition or a higher one. It's `never` for `paid_year`.

## The events file
It's a CSV with the header of [sample.csv](sample.csv). Every row has an `id`, a `customer` number, a `date` and a `kind`.

| Kind | Other cells | What it does |
|-|-|-|
| `trial` | `edition`, `through` | Gives `basic` or `pro` from `date` through `through` |
| `payment` | `edition`, `through` | The same, as paid days. `date` is the first day paid for, even if the card was charged earlier |
| `upgrade` | `edition` | Raises the rest of the paid period that `date` falls in |
| `gift` | `edition`, `months` | Gives as many days as those months have from `date`. They're spent only on days when no trial, payment or other gift gives that much |
| `refund` | `refunds` | Undoes the whole of that customer's payment or upgrade with this id |
| `failed_payment` | | Gives the 14 days after a paid period, if it's dated in those or in the period's last 7 |
| `cancel` | | Ends grace from `date` on, for the paid periods that have begun by then |

Once 365 paid days of an edition have come, the customer keeps it for good for every release dated up to their latest paid day of it.

The server takes up changes to the file within a few seconds, or on SIGHUP. It's safest to rename a new file over the old one. A bad row, or two different events of one customer under one id, refuses the whole file, and the log names the line. At startup that exits with 2, and later the last good file stays in use.

A million events load in about a second and take up to 400 MB during a reload.

## What's proved
- The same events give the same verdict, reason and expiry, in any order and however often each is repeated.
- A day that an unrefunded payment or its unrefunded upgrade covers is allowed, in at least that edition, whatever was canceled and whatever else was refunded. An expiry is never the day before a paid day of that edition.
- Canceling takes away nothing but grace.
- A day counts as paid only if an unrefunded payment covers it. A refund that's dated after the customer's gifts and failed payments leaves all gifted, grace and trial days exactly where they were. For one that's dated earlier, see NOTES.md.
- A failed renewal of an unrefunded payment gives the 14 days after it, unless the customer has canceled. `grace` is never given outside the 14 days after a payment whose renewal failed.
- `paid_year` is given only after 365 paid days, and only for releases up to the latest one. Whoever has earned it is allowed on every later day too, unless a refund undoes those days.
- `paid`, `upgraded` and `trial` are given only on a day that such events cover, and `gift` only from the date of a gift of that edition.

## What's only tested
- How many days a gift gives and where they fall, the edition during grace, that a trial lets its customer in, the exact expiry, and the choice among reasons to allow. These are compared with a day-by-day model.
- The reasons for a denial, reading the file, refusing contradictions, reloading, the token and the wording of datagrams.

## The code
A request goes through src/main.stet, protocol.stet and ledger.stet. Then history.stet puts the customer's events in order, replay.stet turns them into granted days, and standing.stet gives the verdict. entitlement.stet states the terms that the proofs hold them to.
