# Notes

## Open questions
- While a connection's last save has stalled, a caller's ABSENT gets `ERR try_later`, though it's
  never allowed. A receptionist's LATER or CANCEL gets `ERR bad_command` then, as usual. Should the
  caller's ABSENT get that too?

## Rules that must always hold
1. If I return within my window, nobody who first called after me is answered while I wait.
2. A receptionist who is ready never waits while someone is on the line, whoever is due back.
3. I'm never given a new window that touches a closure on any night of the year, that strays outside
   the hours that I asked for, for which the planned staff are all spoken for, or in which the desk
   already expects that it couldn't answer me.
4. Once I've been given a window, it never moves, and a restart doesn't lose it. Only I can give it
   up. A trade leaves me with exactly one window, the old or the new, even if the connection or the
   server fails. Once I'm told that my window is canceled, no restart brings it back.
5. Only my code claims my place, and it's good for one conversation. Taking another window never
   costs me a place that I have kept, or my code, which lasts even if a trade fails partway.
6. What I say reaches only the person that I'm talking to, and no message brings a control character
   or a direction mark to my screen.
7. Once their first window has opened, a caller who never speaks gets two silent turns at most from
   their code, of two minutes each by the machine's clock.
8. A receptionist who never speaks holds me for two minutes after my first message at most, and I
   keep my place and my code.
9. Saying URGENT never puts me further back in line, and never ends anyone's conversation.
10. The position that I'm told is the order in which I'd be answered, if nothing else changed.

## Other rules
These are the rules that neither SPEC.md nor README.md gives.

### Windows
- A window reserves one receptionist, from when it opens, for one and a half average calls, rounded
  up to a minute. The desk has to be staffed from then until that long after the window ends.
- A window opens no sooner than holding would have got an answer, and the desk looks about three
  weeks ahead for one.
- The desk expects to answer someone in a window if, were they to hang up now and return as it
  opened, the forecast would answer them before it ended. That forecast allows for other urgent
  callers.
- A window ends as its end time begins, so 08:15:00 is late for 08:05 to 08:15.
- A window stands when a later plan closes the desk. Its caller can return and hold in their place.
- Plain LATER repeats a window until it's over, and then gives a new one.
- A caller's hours are read as a shift's are, so they may end at 24:00, and a day's name has three
  letters. Hours that have passed today get `ERR not_free`, even with today's name.
- A trader's old window takes up no room in the search. It does count toward when holding would get
  them an answer, since it would move them up.
- An address with no windows left gets `ERR too_many` for a new window, unless it asks for hours
  that aren't free, which get `ERR not_free` as usual. Every LATER that needs a new window counts
  toward the address's windows, unless it gets one of those two. Canceling gives none back.

### Keeping a place
- Someone who is on the line when their window opens, holding or talking, is noticed within a
  second. If they're talking, they aren't told ON_TIME.
- Someone whose window passed while the server was down is late. A late caller who takes a new
  window and keeps it has their first call's place.
- A trade happens when it's saved, and the old window stands until then. If that opens during a slow
  save while its caller is on the line, they have kept it. Otherwise a window that's traded before
  it opens moves nobody up, keeps no place and starts no count of silent turns.
- An urgent caller passes an ON_TIME caller who first called after them, unless they have to wait
  for another urgent caller who can't.
- A refused URGENT doesn't count, even if its caller is then DROPPED.

### Calls
- Only a SAY that gets OK counts as speaking, for a caller or a receptionist.
- A call isn't a silent turn if it ends by a shutdown, or because its receptionist is cut off. No
  silent turn counts toward the average call.
- After DROPPED, a caller's messages don't go to the next receptionist. They have to speak again,
  within two minutes of being answered.
- A caller whose CANCEL is slow to save can still be answered. Once it's saved, that call ends as if
  they had hung up.
- The average call is that of the last 20, each counting for an hour at most. A new desk assumes
  four minutes for those that it hasn't had yet.

### Staff
- A receptionist who is on the plan but isn't signed in, or has gone five minutes without a caller
  or a NEXT or PAUSE, is left out of the next 30 minutes of the forecast and of new windows.
- Any receptionist may take calls at any time, even in a closure, but only planned shifts count
  toward the forecast and windows. The forecast counts every call in progress against those shifts,
  whoever took it. Any receptionist may report anyone's absence.
- When the clocks go back, a shift or a closure begins and ends the first time that they show its
  hours. A closure also covers every minute of the second pass at which they show a time within it.

### Connections
- A command in the wrong place, such as `CANCEL code` after the first line or CANCEL alone as the
  first, gets `ERR bad_command`. So does URGENT with anything after it. A caller's `CANCEL code` in
  a conversation gets `ERR talking`.
- One caller's LATERs and CANCELs are carried out one at a time, whichever connections they come on.
  A CANCEL, or a later window, is saved even if its caller leaves meanwhile, and they're told if
  they're back by then. A shutdown waits for those saves, however slow the disk is.
- A second connection with the same code or token takes over from the first. Messages that the first
  hadn't read are lost.
- A restart ends all connections, and a holder who has no code loses their place.
- A connection is closed if it's silent for a minute before its first line, or for five in the
  middle of a line.
- Direction marks are the twelve that Unicode calls Bidi_Control. Its line and paragraph separators
  are refused as control characters are, and so is a SAY of nothing but marks and spaces.

### Sizes
- There's room for 1,000 waiting callers, beyond which only returners are let in. On a machine that
  allows under 1,500 connections, that's two thirds of its limit, and receptionists and returners
  share the rest.
- There's room for 10,000 codes, beyond which only someone who has a code gets a window. A code is
  forgotten within about a minute of the end of its seven days.
- A line may have 4,096 bytes, counting any direction marks.
