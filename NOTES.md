# Notes

## Open questions
- **Does a late caller who takes a second window keep their first call's place?** The spec says
  "everyone who first called after them", so they do, if they return within the second window.
- **What happens to a window when the plan changes under it?** An issued window never moves, so it
  stands, even if a later plan closes the desk then. Its caller can return and hold in their place.
- **How much room is left for people who hold?** The spec gives no figure. Windows take at most two
  thirds of the receptionists' time.

## Rules that must always hold
1. If I return within my window, nobody who first called after me is answered while I wait.
2. A receptionist who is ready never waits while someone is on the line, whoever is due back.
3. I'm never given a window when the desk is closed, or when its planned staff are all spoken for.
4. Once I've been given a window, it never moves, and a restart doesn't lose it.
5. What I say reaches only the person that I'm talking to.
6. Only my code claims my place, and it's good for one conversation.

## Other rules
- A window reserves one receptionist, from when it opens, for one and a half average calls, rounded
  up to a minute. The desk has to be staffed from then until that long after the window ends.
- A window opens at least five minutes ahead, and no sooner than holding would have got an answer.
  The desk looks about three weeks ahead.
- A window ends as its end time begins, so 08:15:00 is late for 08:05 to 08:15.
- Asking again gives the same window. Once it's over, asking gives a new window and a new code.
- Someone who was on the line during their window, holding or talking, keeps their place if they're
  cut off, even after it ends. Taking a new window gives that up until the new one opens. A crash
  can forget the last second's news of a window's being kept, or of a code's being used.
- An early returner who is already talking when their window opens isn't told ON_TIME.
- A code is used up when a conversation in which its caller spoke is ended by the caller's hanging up
  or by END. An unused one is forgotten a day after its window.
- A caller who says nothing for two minutes after being answered is disconnected.
- A restart ends all connections, and a holder who has no code loses their place.
- The average call is that of the last 20, each counting for an hour at most. A new desk assumes four
  minutes for those that it hasn't had yet.
- A receptionist who is on the plan but isn't signed in, or has gone five minutes without a caller or
  a NEXT or PAUSE, is left out of the next 30 minutes of the forecast and of new windows.
- Any receptionist may take calls at any time, even in a closure, but only planned shifts count
  toward the forecast and windows. Any of them may report anyone's absence.
- When the clocks go back, a shift or a closure begins and ends the first time that they show its
  hours.
- A second connection with the same code or token takes over from the first.
- There's room for 1,000 waiting callers, beyond which only returners are let in, and 10,000 codes,
  beyond which only a missed window can be replaced. A line may have 4,096 bytes, and no control
  characters. A message is refused while its reader has 32 notices waiting to be sent.
