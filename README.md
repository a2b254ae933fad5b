# Hang Up, Keep Your Place
A front desk's waiting line, served over TCP in lines of text. Callers can hold, or take a code and
a ten-minute window in which to dial back. Windows are chosen from the staffing plan and recent call
lengths, and a caller can say when they're free, trade their window or give it back. Someone who
can't wait can go first. Each caller is put through to a receptionist for a text conversation.

## Running it
    stet build
    export TOKENS=ann:$(openssl rand -hex 16),bo:$(openssl rand -hex 16)
    TZ=Europe/London tmp/main --listen 127.0.0.1:7070 --plan plan.example

TOKENS has each receptionist's name and token. [plan.example](plan.example) shows a plan, which is
read at startup. Codes, windows, absences and call lengths are saved in `--data` (./data by default).
One address may ask for `--windows-per-hour` windows (30 by default), so raise that if callers come
through a gateway. Nothing is encrypted, so put a TLS proxy in front for use over a network.

There are three limits to know about:
- The desk takes a caller's word for it when they say URGENT, so anyone can.
- One address can fill the line, since callers may share a gateway.
- A connection that breaks after its caller has spoken uses up their code, since that can't be told
  from hanging up.

## The protocol
Use any client that sends lines. The server's lines have a keyword and fields, and most go on with
` -- ` and a sentence for a person, which is left out here.

    < HELLO
    > CALL
    < HOLDING 7 12
    > LATER
    < WINDOW 7KQM-2XPD-9FHT 2027-01-11T08:13+00:00 2027-01-11T08:23+00:00
      (hangs up, and calls back at 08:15)
    < HELLO
    > RETURN 7KQM-2XPD-9FHT
    < ON_TIME
    < HOLDING 1 2
    < CONNECTED ann
    > SAY My tooth hurts
    < OK
    < SAID Can you come in at three?
    < BYE done

The first line is `CALL`, `RETURN`, `CANCEL code` or `STAFF`, and if it's refused the connection is
closed. Any refusal is `ERR reason`, and `BYE reason` is a connection's last line. src/notices.stet
lists the reasons.

| A caller says | And hears |
|-|-|
| `CALL` | `HOLDING position minutes`, which is repeated each minute. It's `CLOSED …` while the desk is closed, and the minutes are `?` if nobody is planned. |
| `LATER` | `WINDOW code opens ends`. They stay in line until they hang up. A later window comes with the same code. |
| `LATER 12:30-13:15`, `LATER tue 12:30-13:15` or `LATER 2030-01-08 12:30-13:15` | `WINDOW …`, for the earliest that's wholly within those local hours, up to 14 days ahead. A window that they have is repeated if it's within them and isn't over, and is otherwise traded. It's `ERR not_free opens` if none fits, with the first time from then on at which one could open, and `ERR bad_time` for any other form. A refusal changes nothing. |
| `CANCEL`, or `CANCEL code` as a first line | `BYE canceled`, once it's saved, as does any other connection that's waiting with that code. The code is used up, and its time is free for others. Like `LATER`, it gets `ERR talking` during a conversation. |
| `RETURN code` | `ON_TIME`, `EARLY` or `LATE`, and then as for `CALL`. An early caller holds at the back until their window opens, and then hears `ON_TIME`. A late one holds at the back. Someone who has been on the line during a window of theirs is `ON_TIME` from then on. It's `RESUMED` if their old connection was still open. |
| `STATUS` | `HOLDING …` or `CLOSED …` |
| `URGENT` | Their new `HOLDING …` or `CLOSED …`, or `ERR talking` during a conversation. They go ahead of ordinary holders, but not of anyone who is `ON_TIME` and first called before them, who moves up too. Urgent callers keep their order among themselves. It lasts through `RESUMED` and `DROPPED`, until they leave the line or the server restarts. It never gets anyone an earlier window. |
| | `CONNECTED name` when they're answered, and `DROPPED` if their receptionist is cut off, which puts them back in their place. |
| | `BYE silent` if they say nothing for two minutes after they're answered. Once their first window has opened, the second call in which they never speak uses up their code. |

| A receptionist says | And hears |
|-|-|
| `STAFF token` | `WELCOME name` |
| `NEXT`, for each caller | `CALLER number`, or `READY` and then that when someone calls. It's `CALLER number urgent` for a caller who has said URGENT. |
| `PAUSE` | `OK`, and they're no longer ready |
| `END` | `ENDED done`. They hear `ENDED hung_up` or `ENDED silent` if the caller goes first. |
| `ABSENT name minutes` | `OK`. That person is out of the forecast for so long, and 0 brings them back. |
| `STATUS` | `DESK waiting windows on-duty seconds-per-call` |

Both can `SAY text`, which gets `OK` and arrives as `SAID text`, and both can `QUIT`. NOTES.md has
the finer rules.

Replies come in the order of their commands, unless `LATER`, `CANCEL` or `ABSENT` waits over three
seconds for the disk. The connection then carries on, and that reply comes when the disk is done.
Until then, another of those gets `ERR try_later`, unless it isn't allowed anyway.

## What's proved
The first thirteen are the rules in NOTES.md. The proofs assume that the libraries work as their
authors say, and they don't rule out a panic.

1. **Your place.** While you wait in line, nobody who first called after you is answered, if you
   returned within your window, even if they're urgent. If you returned early, that's so from when
   your window opens, and if late, you join behind everyone who is already there. If you held, only
   an urgent caller can pass you, or an on-time returner whom that caller can't pass. Nobody else's
   doings cost you your place, and if your receptionist is cut off, you go back with the place,
   window and urgency that you had. A window counts as kept only if you were on the line once it had
   opened. Passing the right time to these rules, and carrying on the numbering of callers after a
   restart, are only tested.
2. **No idling.** The line never has both a ready receptionist and a waiting caller. A receptionist
   stays ready until they get a caller, pause, sign in again or hang up. Everyone in the line has a
   session, and hanging up takes them out. Noticing that a connection has ended is only tested.
3. **Capacity and closures.** The plan's rota has the desk open and staffed throughout a new window.
   In each minute that the window reserves, fewer other saved windows have reserved that minute than
   the rota has staff. It reserves at least one and a half average calls, and opens at least five
   full minutes after it's chosen. The rota has every closure on the dates that it has shifts for.
   The search passes over no start that has room, with the desk staffed for long enough afterward.
   Reading the plan, averaging the calls and choosing where the search begins are only tested. So is
   laying shifts and closures out in real time, including on the nights when the clocks change.
4. **Windows stay put.** You're shown a window only once it has been saved. No change to the saved
   data alters or replaces a window before it's over, unless it records a trade, and booking a
   window only does that for the caller who asked, and only if they gave hours. None marks a place
   as kept before a window that its caller was given was due to open. None removes a code until a
   day after the window that it has, unless it records the code as used. The rules on saved data,
   here and below, are also checked on every save. Surviving a crash or a bad disk is only tested.
5. **What you say.** Nobody is in two calls at once. A `SAID` notice is queued only for the person
   who is in a call with its speaker, and only their current connection collects it. It's refused
   only outside a call, or when they're 32 notices behind. A connection acts only for its own caller
   or receptionist, and starts no command once it has been replaced. Parsing commands and wording
   notices are only tested, as is that no other reply gives away a message.
6. **Your code.** A code holds 60 random bits, and a `WINDOW` notice is queued only for its own
   caller. A returner is only taken for the caller whose code they typed. A code is used up just
   when a call in which its caller spoke is ended by END or by their hanging up, at its second
   silent turn, or by CANCEL. After such a call, the running server refuses it until its removal has
   been saved. Keeping track of who has spoken is only tested, as are that the removal does get
   saved, and that no other reply gives away a code.
7. **Another window.** No change to the saved data replaces your code, or takes away a place that
   you have kept while that code lasts. If you have kept a window, you rejoin the line in your first
   call's place, whenever you return.
8. **Silent turns.** A look at the clock ends just the calls that began two minutes ago or more, and
   whose callers haven't spoken. Reconnecting doesn't change when a call began. A call that ends
   that way, or by END, a CANCEL or a hang-up before its caller has spoken, adds one to their count,
   just if it began once their first window had opened. Nothing else adds to it, and no change to
   the saved data lowers it. That the server looks at the clock each second, and counts from the
   diary as it stands, is only tested.
9. **Your hours.** A window that you ask for by hours lies wholly within them, and 3 holds of a new
   one. It's the earliest with room from where the search begins, and so is the time in `not_free`.
   Reading the hours, and passing them on to the search, are only tested.
10. **Canceling.** A code is only canceled by a CANCEL from its own caller, or by one that gives the
    code. That removes its booking and no other, and you're only taken out of the line for it once
    that has been saved. Nor is a first line of CANCEL accepted any sooner. That no restart or
    crossing LATER brings a window back is only tested.
11. **Trading.** A trade replaces your one booking in a single change, which leaves everyone else's
    alone, and keeps your code, your kept place and your silent turns. A refusal changes no booking.
    The new window counts as your first just if none had opened, and you had kept no place. Crashes
    and lost connections are only tested, as is a window that opens while its trade is being saved.
12. **URGENT.** Saying it never makes your position worse, marks nobody else, and leaves every call
    as it is. While an urgent caller waits, the next to be answered is the first of them in their
    usual order, or someone on time who first called before that one. You come back to the line as
    not urgent. No forecast that your window goes by knows that you said it, and a new window never
    opens before the forecast would have had you answered with nobody urgent. The forecast itself,
    allowing for other urgent callers in your window, and the `CALLER` line are only tested.
13. **Your position.** If you're number 1, you're answered next. Otherwise you aren't, and you move
    up by one when someone is. Putting that number in your `HOLDING` line is only tested.
14. **The desk.** Signing in takes that receptionist's token, and a caller can't give NEXT, PAUSE,
    END or ABSENT.

## What's only tested
Besides what's named above, the forecast, the quota of windows and the protocol's replies are only
tested. src/main.tests runs the real server on a simulated network, disk and clock. It has races and
faults, compares random mornings with a plain model of the desk, and plays one scene with different
codes and messages to see that nobody else is sent anything different. src/plan.tests compares
random plans with a plain reading of them, and closures with what the clocks show as they change.
test/load.py runs the built server with a full line and a full diary, and with few file descriptors.
