# Hang Up, Keep Your Place
A front desk's waiting line, served over TCP in lines of text. Callers can hold, or take a code and
a ten-minute window in which to dial back. Windows are chosen from the staffing plan and recent call
lengths, and each caller is put through to a receptionist for a text conversation.

## Running it
    stet build
    export TOKENS=ann:$(openssl rand -hex 16),bo:$(openssl rand -hex 16)
    TZ=Europe/London tmp/main --listen 127.0.0.1:7070 --plan plan.example

TOKENS has each receptionist's name and token. [plan.example](plan.example) shows a plan, which is
read at startup. Codes, windows, absences and call lengths are saved in `--data` (./data by default).
One address may ask for `--windows-per-hour` windows (30 by default), so raise that if callers come
through a gateway. Nothing is encrypted, so put a TLS proxy in front for use over a network.

## The protocol
Use any client that sends lines. The server's lines have a keyword and fields, and most go on with
` -- ` and a sentence for a person, which is left out here.

    < HELLO
    > CALL
    < HOLDING 7 12
    > LATER
    < WINDOW 7KQM-2XPD-9FHT 2027-01-11T08:13+00:00 2027-01-11T08:23+00:00
      (hangs up, and calls back at 08:15)
    < HELLO
    > RETURN 7KQM-2XPD-9FHT
    < ON_TIME
    < HOLDING 1 2
    < CONNECTED ann
    > SAY My tooth hurts
    < OK
    < SAID Can you come in at three?
    < BYE done

The first line is `CALL`, `RETURN` or `STAFF`, and if it's refused the connection is closed. Any
refusal is `ERR reason`, and `BYE reason` is a connection's last line. src/notices.stet lists the
reasons.

| A caller says | And hears |
|-|-|
| `CALL` | `HOLDING position minutes`, which is repeated each minute. It's `CLOSED …` while the desk is closed, and the minutes are `?` if nobody is planned. |
| `LATER` | `WINDOW code opens ends`. They stay in line until they hang up. |
| `RETURN code` | `ON_TIME`, `EARLY` or `LATE`, and then as for `CALL`. An early caller holds at the back until their window opens, and then hears `ON_TIME`. A late one holds at the back. It's `RESUMED` if their old connection was still open. |
| `STATUS` | `HOLDING …` or `CLOSED …` |
| | `CONNECTED name` when they're answered, and `DROPPED` if their receptionist is cut off, which puts them back in their place. |

| A receptionist says | And hears |
|-|-|
| `STAFF token` | `WELCOME name` |
| `NEXT`, for each caller | `CALLER number`, or `READY` and then that when someone calls |
| `PAUSE` | `OK`, and they're no longer ready |
| `END` | `ENDED done`. They hear `ENDED hung_up` or `ENDED silent` if the caller goes first. |
| `ABSENT name minutes` | `OK`. That person is out of the forecast for so long, and 0 brings them back. |
| `STATUS` | `DESK waiting windows on-duty seconds-per-call` |

Both can `SAY text`, which gets `OK` and arrives as `SAID text`, and both can `QUIT`. NOTES.md has
the finer rules.

## What's proved
- **Your place.** While you wait in line, nobody who first called after you is answered, if you held
  or returned within your window. If you returned early, that's so from when your window opens.
- **No idling.** The line never has both a ready receptionist and a waiting caller, and a caller who
  is taken out of it is neither waiting nor in a call.
- **One conversation each.** Nobody is in two calls at once.
- **Capacity.** A new window is clear of the closures in the rota that it's chosen from, and in each
  minute that it reserves, fewer saved windows have reserved that minute than the rota has staff.
  The search passes over no start that has room, with the desk staffed for long enough afterward.
  Absences never add staff to a rota.
- **Windows stay put.** No change to the saved data alters or replaces a window before it's over.
  That is also checked on every save.

## What's only tested
Everything that feeds those rules: turning the plan into a rota, numbering callers in order, finding
a code's window, putting its caller in line with it, and taking a caller out when they hang up. So
are the forecast, who receives a message, that a code is removed only once it's used or has expired,
and that windows survive a crash or a bad disk. test/load.py runs the built server with a full line
and a full diary.
