# Reviews

## 2027-01-07, at 576e595
One small bug, and some gaps for the owner to decide.

### What I tried
- **The built server:** odd commands, hours, plans and time zones; lines around 4,096 bytes; a paste
  of 1,000 lines; a kill, a shutdown, and data that's cut short, in use or behind a link.
- **Many at once:** 8,490 calls by 14 callers and 8 receptionists at a time, mixing URGENT, LATER
  and RETURN over 9,500 bookings. No message went astray, and no used code was let back in.
- **Size:** with 500 on-time and 500 urgent callers, an URGENT took 14 ms and a LATER 29 ms, and all
  were answered in the right order. A flood of STATUS delayed a new caller by 0.15 s at most.
- **On the simulated clock:** URGENT with late and on-time returners, trades, the quota, a weekend,
  a silent receptionist, and a restart with a plan that closes the desk.

### Bug: one caller's URGENT can get another an earlier window
It's Monday 2030-01-07 in UTC, on a new desk with `mon-fri 08:00-12:00 ann bo`. Both sign in at
08:00, and never say NEXT.

1. At 08:00, four callers each say CALL and LATER, and hang up. Their windows are over by 08:30.
2. R calls, gets 08:30 to 08:40 by `LATER 08:30-08:40`, and hangs up. U then calls, and holds.
3. Just after 08:30, both receptionists say PAUSE. The four return, hear LATE and say URGENT. R
   returns, and hears ON_TIME and `HOLDING 5 8`.
4. U says URGENT.
5. R says `LATER 08:31-09:00`.

**Right:** 08:39 to 08:49, which is what R gets without step 4. README.md and the ticket both say
that URGENT "never gets anyone an earlier window".
**Seen:** 08:36 to 08:46. It takes urgent late returners, and it does meet the weaker rule in
NOTES.md, that a window is never earlier than if nobody had said URGENT.

### For the owner to decide
I saw each of these. They follow README.md or NOTES.md, but could hurt someone. The worst is first.

1. **A caller in pain can still wait a long time.** Three callers hold, and eight more say LATER but
   never hang up. Once those windows have opened, a new caller's URGENT gets `HOLDING 9 16`. It also
   sends the first holder from number 1 to number 10, behind eight later callers who aren't urgent
   and never left the line. This is the open question in NOTES.md.
2. **A receptionist who says NEXT and walks away strands a caller.** An on-time returner was put
   through and said hello. Over an hour later they were still in that call, while the other
   receptionist was READY. URGENT and LATER got `ERR talking`, and hanging up used up their code.
3. **A kept place doesn't last until the desk reopens.** A caller returned on time on Friday at
   16:41, held until closing and hung up. On Monday morning their code got `ERR bad_code`. So did
   that of an on-time returner whose window a later plan had closed for two days. Before that, LATER
   repeated the closed window to them.
4. **Anyone can keep the line from moving.** Three callers in a row said URGENT and then nothing.
   Each took ann for two minutes, while the first holder stayed on hold. One address can also fill
   the line, and a caller then gets `ERR full` before they can say URGENT.
5. **Some ordinary messages are refused, with no hint why.** A SAY with a tab, or with the invisible
   direction marks that come with a pasted phone number or Hebrew text, gets `ERR bad_command`. A
   caller who had sent only refused lines got `BYE silent`.
6. **A message can be lost after its OK.** Ann said "Come in at three" to a connection that wasn't
   being read. The caller's new connection heard RESUMED, and neither was told of the loss.
7. **A crash can revive a used code.** After a kill just after END, its RETURN got EARLY.

NOTES.md can be read as saying that an address with no windows left gets `ERR not_free`. It gets
`ERR too_many`, unless the hours that it asks for aren't free.

## 2027-01-07, a second review, at c663fdd
Two bugs, one of them small, and more gaps for the owner to decide. The code hasn't changed since
the review above, so its findings stand.

### What I tried
- **Saved data:** upgrades from the builds at 6571dcd and 10533f8, which kept every window; a disk
  that fills and recovers; and a data folder that's replaced while in use. A trade or CANCEL that a
  failing disk refused never took effect later, even after a kill or a power cut. My test of a hung
  mount didn't finish, so that's still untried.
- **Connections:** half-closed ones, a last line with no newline, a message that crosses END, text
  that looks like HTTP, 60 bad tokens, and 400 silent strangers on a machine with 256 files.
- **Races:** 3,000 each of RETURN against CANCEL, and of STATUS against NEXT. None went wrong.
- **Size:** 10,000 early returners, half of them urgent, beside 1,000 holders. That took 200 MB, and
  held up a receptionist for half a second at most.
- **On the simulated clock:** a booked morning that loses a receptionist, very short calls, slow
  typists, a window that passes during an outage, and a clock that's set back or forward.

Each case below is on Monday 2030-01-07 in UTC, with ann and bo signed in at 08:00, and this plan:

    mon-fri 08:00-12:00 ann bo
    mon-fri 13:00-17:00 ann

### Bug: after losing a receptionist, the desk gives windows in a morning that's already overbooked
Run it with `--windows-per-hour 1000`.

1. At 08:00, 68 callers each say CALL and LATER, and hang up. Their windows open from 08:06 to
   11:24.
2. Ann says `ABSENT bo 240`. Or else take bo off the plan and restart, and ann signs in again.
3. Before 08:01, N says CALL and LATER.

**Right:** a window after lunch, at about 13:36. The 68 go ahead of N, and their calls take 272
minutes, while ann has only 234 from 08:06 to noon. SPEC.md says that windows are "never issued
beyond planned capacity", and rule 3 that none is given when the staff "are all spoken for". After
the absence, a caller who asks at 08:06 instead does get 13:36.
**Seen:** 11:30 to 11:40, both ways. I played out the absence, with everyone on time and every call
four minutes long. N returned at 11:30, heard ON_TIME and `HOLDING 17 126`, and was answered at
13:36. The window does meet the narrower rule in NOTES.md, about the minutes that each one reserves.

### Small bug: setting the clock changes a silent caller's two minutes
Ann says NEXT, and A calls, is put through and says nothing. The machine's clock is then set back
ten minutes, or forward three.

**Right:** `BYE silent` two minutes after A was answered, as README.md and NOTES.md say.
**Seen:** it came after 12 minutes, or within seconds.

### For the owner to decide
I saw each of these. They follow README.md or NOTES.md, but could hurt someone. The worst is first.

1. **One address can book up the week.** Taking its 30 windows an hour from 22:00 on Sunday, one
   address had every window until Thursday at 11:30 by Monday morning, with Tuesday closed. A
   restart also resets its quota.
2. **A run of very short calls removes the limit on windows.** Twenty callers said one word and hung
   up at once. The desk then gave 20 windows in ten minutes, where it usually gives four, and told
   number 31 in line to expect a minute's wait.
3. **The desk's own outage makes a caller late.** The server was down from 08:05 to 08:17. A caller
   with 08:06 to 08:16 then heard LATE, behind three new callers.
4. **A caller can be left not knowing their window.** One asked to trade 15:00 for 14:00 on a slow
   disk, and left before any reply. They rang at 15:01 and heard LATE. Neither EARLY nor LATE says
   when the window is.
5. **Someone who is typing can be cut off.** A caller whose client sends each word as it's typed got
   `BYE silent` two minutes into their first message. A line that's left unfinished for five
   minutes, even one space from a holder, closes the connection with no BYE. In a conversation, that
   used up the caller's code, and ann was told that they had hung up.
6. **Politeness can cost a window.** A caller took 14:00, and was answered before they could hang
   up. They said "Sorry, I will ring at two", and at 14:01 their code got `ERR bad_code`.
7. **Turning down a window costs a holder their place.** WINDOW says "To cancel, say CANCEL now",
   with no warning that this ends the call. Number 1 did so, called again and was number 4.

Smaller: `ERR not_free` can name a time over 14 days ahead, which then gets `ERR bad_time`. A code
that's copied with the full stop that follows it in WINDOW's sentence gets `ERR bad_code`. A client
that drops what follows ` -- ` in each line will cut short a SAID message that contains it.
