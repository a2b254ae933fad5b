# Notes

## Open questions
- Should a caller who gives up on a receptionist who hasn't spoken, before the two minutes are over,
  keep their code? They have spoken and hung up, so today it's used up, as it is by that
  receptionist's END. Rule 15 only helps a caller who waits.

## Rules that must always hold
1. If I return within my window, nobody who first called after me is answered while I wait.
2. A receptionist who is ready never waits while someone is on the line, whoever is due back.
3. I'm never given a window that touches a closure, on any night of the year, or when the desk's
   planned staff are all spoken for.
4. Once I've been given a window, it never moves, and a restart doesn't lose it. Only I can give it
   up, by a trade or by canceling.
5. What I say reaches only the person that I'm talking to.
6. Only my code claims my place, and it's good for one conversation.
7. Taking another window never costs me my code, or a place that I have kept.
8. Once their first window has opened, a caller who never speaks gets two silent turns at most from
   their code, of two minutes each.
9. A window that I ask for by hours lies wholly within them, and never breaks rule 3.
10. Once I'm told that my window is canceled, no restart brings it back.
11. A trade leaves me with exactly one window, the old or the new, and my code, even if the
    connection or the server fails.
12. Saying URGENT never puts me further back in line, and never ends anyone's conversation.
13. The position that I'm told is the order in which I'd be answered, if nothing else changed.
14. I'm never given a new window in which the desk already expects that it couldn't answer me.
15. A receptionist who never speaks holds me for two minutes after my first message at most, and I
    keep my place and my code.
16. No message brings a control character or a direction mark to my screen.

## Other rules
- A window reserves one receptionist, from when it opens, for one and a half average calls, rounded
  up to a minute, so windows take at most two thirds of the receptionists' time. The desk has to be
  staffed from then until that long after the window ends.
- A window stands when a later plan closes the desk. Its caller can return and hold in their place.
- A window opens at least five full minutes after it's asked for, and no sooner than holding
  would have got an answer. The desk looks about three weeks ahead.
- The desk expects to answer someone in a window if, were they to hang up now and return as it
  opened, the forecast would answer them before it ended. A new window, and the time in
  `ERR not_free`, is the earliest for which that and all the other rules hold.
- A window ends as its end time begins, so 08:15:00 is late for 08:05 to 08:15.
- Plain LATER gives the same window again. Once it's over, it gives a new window with the same code.
  A late caller who keeps that window has their first call's place.
- A caller's hours are read as a shift's are, so they may end at 24:00, and a day's name has three
  letters. Hours that have passed today get `ERR not_free`, even with today's name.
- A trader's old window takes up no room in the search. It does count toward when holding would get
  them an answer, since it would move them up.
- A trade happens when it's saved, and the old window stands until then. So if that opens during a
  slow save while its caller is on the line, they have kept it.
- A window that's traded before it opens never opens: it moves nobody up, keeps no place and starts
  no count of silent turns. A trade changes nobody's position in line.
- Every LATER that needs a new window counts toward the address's windows an hour, unless it gets
  `ERR not_free`, which is also the answer when the address has none left. Canceling gives none
  back.
- A caller whose CANCEL is slow to save can still be answered. Once it's saved, that call ends as if
  they had hung up.
- `CANCEL code` is only a first line, and CANCEL alone never is. Otherwise each is
  `ERR bad_command`, or `ERR talking` in a conversation.
- One caller's LATERs and CANCELs are carried out one at a time, whichever connections they come on.
- Someone whose window passed while the server was down is late.
- Someone who was on the line during a window of theirs, holding or talking, keeps their place for
  as long as their code is good. They hear ON_TIME on any return, even before a new window opens.
  Someone who is already on the line is noticed within a second of their window's opening.
- Rule 1 holds against URGENT for everyone who has kept a window in that way, including an early
  returner from when their window opens. Until then, they're an ordinary holder, as is a late one.
- Someone who has kept a window moves up just ahead of a later caller who is urgent, even past
  holders who called before them both.
- An urgent caller does pass an ON_TIME caller who first called after them, unless they have to wait
  for another urgent caller who can't.
- A window is chosen as if its caller hadn't said URGENT, but allows for others who have. It's never
  earlier than if nobody had, even for a returner who has moved up ahead of an urgent caller.
- A refused URGENT doesn't count, even if its caller is then DROPPED. With anything after it, it's
  `ERR bad_command` in a conversation too.
- A crash can forget a kept window, a silent turn or that a code was used, if that was in the last
  second or while the disk was failing.
- An early returner who is already talking when their window opens isn't told ON_TIME.
- A code is used up when a conversation in which its caller spoke is ended by the caller's hanging
  up or by END. A connection that breaks counts as hanging up. An unused code lasts for seven days
  after the end of the window that it now has, and is forgotten within about a minute of that.
- A silent turn is a call that ends before its caller has said anything in it, whether by the two
  minutes' silence, their hanging up or END. A line that's refused isn't speech. A call that ends by
  a shutdown, or because the receptionist is cut off or doesn't reply, isn't a silent turn.
- Only silent turns that begin once the caller's first window has opened count. The first costs
  nothing, and the second uses up the code. The count lasts through a new window and a restart, and
  no silent turn counts toward the average call.
- A caller who says nothing for two minutes after being answered is disconnected, even if they
  reconnect meanwhile. A connection is also closed if it's silent for a minute before its first
  line, or for five in the middle of a line.
- A receptionist's two minutes to reply run from the caller's first message, and only a SAY of
  theirs that gets OK stops them. More messages, reconnecting and setting the clock back don't
  stretch them, though setting it forward cuts them short. They're checked each second.
- A call that ends for lack of a reply doesn't count toward the average call, and its messages don't
  go to the next receptionist. The caller has to speak again, within two minutes of being answered.
- A restart ends all connections, and a holder who has no code loses their place.
- A later window is saved even if its caller leaves meanwhile, and they're given it if they're back
  by then. So is a CANCEL. A shutdown waits for those saves, however slow the disk is.
- The average call is that of the last 20, each counting for an hour at most. A new desk assumes
  four minutes for those that it hasn't had yet.
- A receptionist who is on the plan but isn't signed in, or has gone five minutes without a caller
  or a NEXT or PAUSE, is left out of the next 30 minutes of the forecast and of new windows.
- Any receptionist may take calls at any time, even in a closure, but only planned shifts count
  toward the forecast and windows. The forecast counts every call in progress against those shifts,
  whoever took it. Any receptionist may report anyone's absence.
- When the clocks go back, a shift or a closure begins and ends the first time that they show its
  hours. A closure also covers every minute of the second pass at which they show a time within it.
- A second connection with the same code or token takes over from the first. Messages that the first
  hadn't read are lost.
- There's room for 1,000 waiting callers, beyond which only returners are let in, and 10,000 codes,
  beyond which only someone who has a code gets a window. A line may have 4,096 bytes, counting
  any direction marks. A message is refused while its reader has 32 notices waiting to be sent.
- Direction marks are the twelve that Unicode calls Bidi_Control. Its line and paragraph separators
  are refused as control characters are, and so is a SAY of nothing but marks and spaces.
- Callers may share a gateway, so the only limit on one address's callers is its windows an hour.
- On a machine that allows under 1,500 connections, new callers are refused once as many are waiting
  as two thirds of that limit. Receptionists and returners share the rest.
