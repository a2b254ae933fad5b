# Notes

## Open questions
- **Does a late caller who takes a second window keep their first call's place?** The spec says
  "everyone who first called after them", so they do, if they return within the second window.
- **What happens to a window when the plan changes under it?** An issued window never moves, so it
  stands, even if a later plan closes the desk then. Its caller is first in line when the desk opens.
- **How much room is left for people who hold?** The spec gives no figure. Windows take at most two
  thirds of the receptionists' time.

## Rules that must always hold
1. If I return within my window, nobody who first called after me is answered while I wait.
2. A receptionist who is ready never waits while someone is on the line, whoever is due back.
3. I'm never given a window when the desk is closed, or when its planned staff are all spoken for.
4. Once I've been given a window, it never moves, and a restart doesn't lose it.
5. What I say reaches only the person that I'm talking to.
6. Only my code claims my place, and it's good for one conversation.
