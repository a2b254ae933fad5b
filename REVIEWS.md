# Reviews

## 2027-01-07, at 576e595
One small bug, and some gaps for the owner to decide.

### What I tried
- **The built server:** odd commands, hours, plans and time zones; lines around 4,096 bytes; a paste
  of 1,000 lines; a kill, a shutdown, and data that's cut short, in use or behind a link.
- **Many at once:** 8,490 calls by 14 callers and 8 receptionists at a time, mixing URGENT, LATER
  and RETURN over 9,500 bookings. No message went astray, and no used code was let back in.
- **Size:** with 500 on-time and 500 urgent callers, an URGENT took 14 ms and a LATER 29 ms, and all
  were answered in the right order. A flood of STATUS delayed a new caller by 0.15 s at most.
- **On the simulated clock:** URGENT with late and on-time returners, trades, the quota, a weekend,
  a silent receptionist, and a restart with a plan that closes the desk.

### Bug: one caller's URGENT can get another an earlier window
It's Monday 2030-01-07 in UTC, on a new desk with `mon-fri 08:00-12:00 ann bo`. Both sign in at
08:00, and never say NEXT.

1. At 08:00, four callers each say CALL and LATER, and hang up. Their windows are over by 08:30.
2. R calls, gets 08:30 to 08:40 by `LATER 08:30-08:40`, and hangs up. U then calls, and holds.
3. Just after 08:30, both receptionists say PAUSE. The four return, hear LATE and say URGENT. R
   returns, and hears ON_TIME and `HOLDING 5 8`.
4. U says URGENT.
5. R says `LATER 08:31-09:00`.

**Right:** 08:39 to 08:49, which is what R gets without step 4. README.md and the ticket both say
that URGENT "never gets anyone an earlier window".
**Seen:** 08:36 to 08:46. It takes urgent late returners, and it does meet the weaker rule in
NOTES.md, that a window is never earlier than if nobody had said URGENT.

### For the owner to decide
I saw each of these. They follow README.md or NOTES.md, but could hurt someone. The worst is first.

1. **A caller in pain can still wait a long time.** Three callers hold, and eight more say LATER but
   never hang up. Once those windows have opened, a new caller's URGENT gets `HOLDING 9 16`. It also
   sends the first holder from number 1 to number 10, behind eight later callers who aren't urgent
   and never left the line. This is the open question in NOTES.md.
2. **A receptionist who says NEXT and walks away strands a caller.** An on-time returner was put
   through and said hello. Over an hour later they were still in that call, while the other
   receptionist was READY. URGENT and LATER got `ERR talking`, and hanging up used up their code.
3. **A kept place doesn't last until the desk reopens.** A caller returned on time on Friday at
   16:41, held until closing and hung up. On Monday morning their code got `ERR bad_code`. So did
   that of an on-time returner whose window a later plan had closed for two days. Before that, LATER
   repeated the closed window to them.
4. **Anyone can keep the line from moving.** Three callers in a row said URGENT and then nothing.
   Each took ann for two minutes, while the first holder stayed on hold. One address can also fill
   the line, and a caller then gets `ERR full` before they can say URGENT.
5. **Some ordinary messages are refused, with no hint why.** A SAY with a tab, or with the invisible
   direction marks that come with a pasted phone number or Hebrew text, gets `ERR bad_command`. A
   caller who had sent only refused lines got `BYE silent`.
6. **A message can be lost after its OK.** Ann said "Come in at three" to a connection that wasn't
   being read. The caller's new connection heard RESUMED, and neither was told of the loss.
7. **A crash can revive a used code.** After a kill just after END, its RETURN got EARLY.

NOTES.md can be read as saying that an address with no windows left gets `ERR not_free`. It gets
`ERR too_many`, unless the hours that it asks for aren't free.
