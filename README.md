# Hang Up, Keep Your Place
This server runs the waiting line of a busy front desk, such as a dental practice's on a Monday
morning. A caller can hold, or can take a code and a ten-minute window in which to call back. If
they come back within that window, they go ahead of everyone who first called after them. The server
chooses windows from the staffing plan and from how long recent calls took, and it puts each caller
through to a receptionist for a text conversation. Everyone connects over TCP and types lines.

## Trying it
This example takes about six minutes and three terminals, each in the project's folder. Its client
is [dial](dial), a few lines of bash, but any program that sends lines will do, such as nc.

In the first terminal, build the server and start it. This plan has Ann at the desk at all hours, so
that the example works whenever you try it.

    stet build
    echo 'mon-sun 00:00-24:00 ann' > tmp/plan
    export TOKENS=ann:$(openssl rand -hex 16)
    echo $TOKENS
    tmp/main --listen 127.0.0.1:7070 --plan tmp/plan --data tmp/data

This prints Ann's name and her token. The server notes that it has no data or backup yet, and then
says that it's listening.

    ann:5f0c9a7e41d2b8366e1f04c7d9a3b250
    listening on 127.0.0.1:7070

Below, you type what follows `>`, and the server sends what follows `<`. Your token, code and times
will differ. Most of the server's lines go on with ` -- ` and a sentence, which is left out here.

In the second terminal, sign in as Ann, with the token that followed `ann:`.

    ./dial 127.0.0.1 7070
    < HELLO
    > STAFF 5f0c9a7e41d2b8366e1f04c7d9a3b250
    < WELCOME ann

In the third, call the desk, take a window and hang up.

    ./dial 127.0.0.1 7070
    < HELLO
    > CALL
    < HOLDING 1 0
    > LATER
    < WINDOW 7KQM-2XPD-9FHT 2027-01-11T08:13+00:00 2027-01-11T08:23+00:00
    > QUIT
    < BYE quit

In Ann's terminal, ask for a caller. Nobody is waiting, so she'll get the next one.

    > NEXT
    < READY

Wait until the first of the window's two times, and then call back from the third terminal with your
code. If you can't wait, you'll hear `EARLY` in place of `ON_TIME`, and the rest is the same.

    ./dial 127.0.0.1 7070
    < HELLO
    > RETURN 7KQM-2XPD-9FHT
    < ON_TIME
    < CONNECTED ann
    > SAY My tooth hurts
    < OK

In Ann's terminal, answer within two minutes, and end the call.

    < CALLER 2
    < SAID My tooth hurts
    > SAY Can you come in at three?
    < OK
    > END
    < ENDED done

The caller hears `SAID Can you come in at three?` and `BYE done`, and their code is used up. Press
Ctrl-C in the first terminal to stop the server.

## Running a real desk
- TOKENS gives each receptionist's name and token, as in `ann:TOKEN,bo:TOKEN`.
- `--plan` names the staffing plan, which is read at startup. [plan.example](plan.example) shows a
  week's shifts and some closures. Its hours are in the time zone that TZ names.
- `--data` names the folder where codes, windows, absences and call lengths are saved. It's ./data
  by default.
- `--windows-per-hour` says how many windows one address may ask for. It's 30 by default, so raise
  it if callers come through a gateway.
- Nothing is encrypted, so put a TLS proxy in front of the server to use it over a network.

## Limits
- An unused code lasts for seven days after its latest window ends, and so does a kept place.
- The desk takes a caller's word for it when they say URGENT, so anyone can say it.
- One address can fill the line, since callers may share a gateway.
- A caller who has spoken and hangs up uses up their code, even if the receptionist hasn't replied
  yet. So does a connection that breaks then, since that can't be told from hanging up.
- Once a receptionist has spoken, there's no limit on how long they can keep a caller waiting, even
  if they have walked away.
- Setting the machine's clock back stretches a silent caller's two minutes, and setting it forward
  cuts them short. A receptionist's two minutes to reply can be cut short too, but not stretched.

## The protocol
The first line is `CALL`, `RETURN`, `CANCEL code` or `STAFF`, and if it's refused the connection is
closed. Any refusal is `ERR reason`, and `BYE reason` is a connection's last line. src/notices.stet
lists the reasons.

| A caller says | And hears |
|-|-|
| `CALL` | `HOLDING position minutes`, which is repeated each minute. It's `CLOSED …` while the desk is closed, and the minutes are `?` if nobody is planned. |
| `LATER` | `WINDOW code opens ends`, for the earliest that has room and in which the desk expects to answer them. They stay in line until they hang up, and the sentence says that they can go on holding, and that `CANCEL` would end the call and give up their place. A later window comes with the same code. |
| `LATER 12:30-13:15`, `LATER tue 12:30-13:15` or `LATER 2030-01-08 12:30-13:15` | `WINDOW …`, for the earliest that's wholly within those local hours, up to 14 days ahead. A window that they have is repeated if it's within them and isn't over, and is otherwise traded. It's `ERR not_free opens` if none fits, with the first time from then on at which one could open, and `ERR bad_time` for any other form. A refusal changes nothing. |
| `CANCEL`, or `CANCEL code` as a first line | `BYE canceled`, once it's saved, as does any other connection that's waiting with that code. The code is used up, and its time is free for others. Like `LATER`, it gets `ERR talking` during a conversation. |
| `RETURN code` | `ON_TIME`, `EARLY` or `LATE`, and then as for `CALL`. An early caller holds at the back until their window opens, and then hears `ON_TIME`. A late one holds at the back. Someone who has been on the line during a window of theirs is `ON_TIME` from then on. It's `RESUMED` if their old connection was still open. |
| `STATUS` | `HOLDING …` or `CLOSED …` |
| `URGENT` | Their new `HOLDING …` or `CLOSED …`, or `ERR talking` during a conversation. They go ahead of ordinary holders, but not of anyone who is `ON_TIME` and first called before them. That caller moves up just ahead of them, even past earlier holders. Urgent callers keep their order among themselves. It lasts through `RESUMED` and `DROPPED`, until they leave the line or the server restarts. A window is never earlier than if nobody had said URGENT. |
| | `CONNECTED name` when they're answered, and `DROPPED` if their receptionist is cut off, or has said nothing by two minutes after the caller's first message. That puts them back in their place, with their code. |
| | `BYE silent` if they say nothing for two minutes after they're answered. Once their first window has opened, the second call in which they never speak uses up their code. |

| A receptionist says | And hears |
|-|-|
| `STAFF token` | `WELCOME name` |
| `NEXT`, for each caller | `CALLER number`, or `READY` and then that when someone calls. It's `CALLER number urgent` for a caller who has said URGENT. |
| `PAUSE` | `OK`, and they're no longer ready |
| `END` | `ENDED done`. They hear `ENDED hung_up` or `ENDED silent` if the caller goes first. |
| | `ENDED unanswered` if they have said nothing by two minutes after the caller's first message. They get nobody else until they say `NEXT`. |
| `ABSENT name minutes` | `OK`. That person is out of the forecast for so long, and 0 brings them back. |
| `STATUS` | `DESK waiting windows on-duty seconds-per-call` |

Both can `SAY text`, which gets `OK` and arrives as `SAID text`, and both can `QUIT`. In any line, a
tab counts as a space and direction marks are left out. Other control characters get
`ERR bad_command`. In a conversation, that reply's sentence says that the line wasn't sent, and how
to send a message. NOTES.md has the finer rules.

Replies come in the order of their commands, unless `LATER`, `CANCEL` or `ABSENT` waits over three
seconds for the disk. The connection then carries on, and that reply comes when the disk is done.
Until then, another of those gets `ERR try_later`, unless it's a `LATER` or `CANCEL` from a
receptionist or in a conversation, which is refused as usual.

## What's proved
The compiler proves these things for every input. The proofs assume that the libraries work as their
authors say, and they don't rule out a panic. The first ten items match the rules in NOTES.md, and
each ends with any part of its rule that's only tested. Every save is also checked as the server
runs, for a window that has moved without a trade or a code that has gone too soon.

1. **Your place.** If you return within your window, nobody who first called after you is answered
   while you wait, even if they're urgent. If you return early, that's so once your window opens. If
   you're late, you join at the back. You have *kept* a window only if you were on the line once it
   had opened, and you then get your first call's place whenever you return, for as long as your
   code is good. If you hold, a later caller passes you only if they're urgent, or have kept a
   window and moved up ahead of someone urgent. Nobody else's leaving takes you out of the line. If
   your receptionist is cut off, you go back with the place, window and urgency that you had.
2. **No idling.** The line never has both a ready receptionist and a waiting caller. A receptionist
   stays ready until they get a caller, pause, sign in again or hang up. Anyone who hangs up is
   taken out of the line.
3. **A new window.** The plan has the desk open and staffed throughout a new window, and none of the
   plan's closures is left out. The window opens at least five full minutes after it's chosen, and
   lies wholly within any hours that you gave. It reserves at least one and a half average calls,
   and the plan has a receptionist to spare for all of that time, after counting the other windows.
   It includes a minute in which the forecast says that you could be answered. The search takes the
   earliest time that has room and includes such a minute, and so does the time in `not_free`.
   Reading the plan, turning its hours into real times, averaging the calls, allowing for absences,
   choosing where the search begins and the forecast itself are only tested.
4. **Your window stays put.** You're shown a window only once it has been saved. Until it's over,
   only a trade changes it, and only your own LATER with hours makes a trade. A trade replaces your
   window in a single change, which leaves everyone else's alone, and a refusal changes no window. A
   code is only canceled by its own caller's CANCEL, or by one that gives the code. That removes its
   window and no other. Only once that's saved are you taken out of the line, or is `CANCEL code`
   accepted. It's only tested that no restart, and no LATER at the same moment, brings a canceled
   window back. So is what happens if a connection is lost, or the old window opens, while a trade
   is being saved.
5. **Your code.** A code holds 60 random bits, and a `WINDOW` line is queued only for its own
   caller. A returner is only taken for the caller whose code they typed. Your code stays until it's
   used up, or until seven days after your latest window, and no other window replaces it or takes
   away a place that you have kept. Only three things use it up: a call in which you spoke and that
   ends by END or your hanging up, your second silent turn, and CANCEL. After such a call, the code
   is refused even before that has been saved. It's only tested that no other reply gives away a
   code.
6. **What you say.** Nobody is in two calls at once. What you say is queued only for the person that
   you're talking to, and only their current connection collects it. A message that's short enough,
   and has no control characters or direction marks, is refused only outside a call, or when its
   reader is 32 lines behind. One that has any can't be passed on, since every message is checked
   for them. Leaving out the marks, turning tabs into spaces, and that no other reply gives away a
   message are only tested.
7. **Silent turns.** Each time that the server checks, it ends just the calls that began two minutes
   ago or more by its clock, and whose callers haven't spoken. Reconnecting doesn't start the two
   minutes again. A call that ends that way, or by END, CANCEL or your hanging up before you have
   spoken, is a *silent turn*. It's counted just if it began once your first window had opened. If
   you trade before any window of yours has opened, the new one becomes your first. A saved count
   never goes down, even if you take another window. It's only tested that the server checks each
   second, and that it counts on from the saved count.
8. **No reply.** Each time that the server checks, it ends just the calls whose receptionists have
   said nothing, two minutes after the caller's first message. Further messages, reconnecting and
   setting the clock back don't put that off. You go back with the place, window and urgency that
   you had, nothing is counted against your code or toward the average call, and that receptionist
   isn't left ready. It's only tested that the server checks each second.
9. **URGENT.** Being marked urgent never makes your position worse, marks nobody else, and leaves
   every call as it is. While urgent callers wait, the next to be answered is the first of them, or
   someone who has kept a window and first called before that one. If you leave the line, you aren't
   urgent when you return. Your window goes by a forecast in which you didn't say it, and opens no
   sooner than the forecast would have you answered with nobody urgent. It's only tested that your
   window allows for other urgent callers, and is never earlier than if nobody had said URGENT.
10. **Your position.** If nothing else changes, number 1 is answered next, and everyone else then
    moves up by one. A returner, a window's opening or someone else's URGENT can still put you
    further back. It's only tested that your `HOLDING` line shows this number.
11. **Who may act.** Signing in takes that receptionist's token, and a caller can't give NEXT,
    PAUSE, END or ABSENT. A connection acts only for its own caller or receptionist, and starts no
    command once another has taken over.

## What's only tested
The proofs cover what each step does to the line and to the saved data. Besides what's named above,
the tests alone check that the server:
- reads a command, carries out the right steps for it at the right time, and words the reply.
- notices that a caller has spoken, or that a connection has ended.
- saves that a window was kept, that a turn was silent or that a code was used. A crash can forget
  these, if they happened in the last second or while the disk was failing.
- survives a restart, a crash or a bad disk.
- forecasts each wait, and holds an address to its quota of windows.

`stet prove` checks the proofs, and `stet test --scripts` runs the tests. Those in src/scenes/ run
the real server on a simulated network, disk and clock, with races and faults. They also compare
random mornings with a plain model of the desk, and play one scene with different codes and messages
to see that nobody else is sent anything different. src/plan.tests compares random plans with a
plain reading of them, and closures with what the clocks show as they change. src/outlook.tests
compares the windows of random desks with a search that tries each minute in turn. test/load.py runs
the built server with a full line and a full diary, and with few file descriptors.
