# Reviews

## 2027-01-08, at 55f6f14

**No bug was found.**

### What was tried
All of this was on the built server, over real sockets, except the search for a seed.
- Random play by five connections on 101 seeds, about 100,000 commands, against a separate model of the rules. They agreed on what's refused, who is told which sign, every `log`, every square of `plot`, `match` and `review N`, and the reviews' counts and marks. Players boarded, left, traded and reused names throughout.
- Odd lines: CRLF, tabs, emoji, control characters, bad UTF-8, 512, 513 and 100,000 bytes, and huge or negative squares and watches.
- 300 rounds of three players sending at once: `sail`, `take` of one post, and `ask` and `take` of a trader's old sign as the trader leaves.
- `hurry` in a tie at 88 and 90.5 seconds, a restart at sea, floods from up to three crewmates, and 5,000 voyages without a seed, which all differed.

The hour of silence, a full server and a network that drops without closing weren't tried.

### Known gaps, for the owner to decide
1. **A flood can delay a slow reader's vote, or cost them their seat.** At sea, one player sent `point k7` without pause. A crewmate read steadily, and typed `steer n` three seconds in.

   | The crewmate reads | Their vote |
   |-|-|
   | 100 KB a second or more | counted at once |
   | 10 KB a second | counted 9 seconds late |
   | 3 KB a second | counted 37 seconds late |
   | 1 KB a second | never counted: they were dropped at 61 seconds, though they never stopped reading |

   Rule 7 in NOTES.md excepts a stalled connection, and you chose to have no limit on sending. README.md named the lost seat, but not the late vote. These figures are for loopback, and a real network's will differ.
2. **Leaving and boarding again gives another trade.** With bo aboard, ann typed `take birds`, `leave`, `join` and `steer n` in each of three watches, and so read two signs in each for no share. The ticket says that she counts as a new player, but this gets around "once in a voyage".
3. **A stranger who knows the canoe's name can spend every share.** One boarded at sea, and all ten were gone within four watches. You chose open boarding, and README.md warns of it.

Two more gaps are as README.md describes them, and need no decision. A `--seed` that's a date was found from its ocean in 4 seconds. The median reply to `sail` took 0.38 ms with a following current and 0.47 ms against one, and the two ranges overlap widely.

## 2027-01-08, second review, at 3537da7

**No bug was found.**

### What was tried
This looked where the first review didn't. All of it was on the built server, over loopback, in real time.
- **The hour of silence.** A player who sent nothing, half a line or an unfinished long line was told why and disconnected at the hour, and the crew sailed on. A blank line kept a seat.
- **A full server,** limited by descriptors and by memory. Newcomers were told that it was full, nobody aboard was evicted, and freed places were reused. 14,936 canoes at sea took about 240 MB, and every player was told of the shutdown. With 32 MB and 128 MB, a crew played on while every other connection flooded and never read.
- **A network that drops without closing,** made by a client that discards every packet. After gaps of 30 seconds to 7 minutes, the player kept their seat and missed no line. For one that never comes back, see gap 4.
- **Floods from other canoes,** of `review`, `plot`, blank lines, long lines and an endless line, from up to 50 connections. A bystander's slowest reply took 30 ms.
- **Long use.** 6,000 voyages on one connection, and then 20,000 connections that were reset, left memory under 4 MB and no seat taken.
- Input sent a byte at a time or half-closed, first lines that resemble HTTP or telnet, `say` in several scripts, the edges of `--seed` and `--listen`, and the seven cases in TICKET.md.

A real network between two machines wasn't tried.

### Known gaps, for the owner to decide
Gaps 1 to 3 above weren't tried again, and the code hasn't changed.

4. **A player whose network drops can be locked out for the rest of the voyage.** In a crew of four at sea, di's network went dead with no close, as when a phone changes networks. The others voted, and she connected again at once.
   - `join` got "That canoe is full.", under her own name or another, until the old connection timed out after 15 minutes 41 seconds.
   - Until then every watch waited for her vote, and needed `hurry` after 90 seconds. The crew sailed ten watches that way, and the voyage ended as her seat came free.
   - In a crew of two, the old name was refused and a new one got in. The dead seat still kept its post, and still held up the next vote.
   - When nothing was sent to the dead connection, its seat came free after about 3 minutes. So a crew that plays on makes the wait longer.

   NOTES.md says that boarding stays open so that a dropped player can get in, and neither it nor README.md warns of this wait. It isn't counted as a bug: the crew isn't stranded, no time is promised for a connection that isn't backed up, and the same patience kept the seat through a 7-minute gap. Should a seat come free sooner?
5. **Canoe names can be guessed quickly.** One connection tried about 24,000 names a second with `join` and `leave`, and the reply shows whether a crew is aboard. So a name that's one dictionary word would be found in seconds, which leads to gap 3. You chose to have no limit on sending, and README.md says to choose a name that strangers won't guess, but not how hard it has to be.
