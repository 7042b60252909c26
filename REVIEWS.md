# Reviews

## 2027-01-08, at 55f6f14

**No bug was found.**

### What was tried
All of this was on the built server, over real sockets, except the search for a seed.
- Random play by five connections on 101 seeds, about 100,000 commands, against a separate model of the rules. They agreed on what's refused, who is told which sign, every `log`, every square of `plot`, `match` and `review N`, and the reviews' counts and marks. Players boarded, left, traded and reused names throughout.
- Odd lines: CRLF, tabs, emoji, control characters, bad UTF-8, 512, 513 and 100,000 bytes, and huge or negative squares and watches.
- 300 rounds of three players sending at once: `sail`, `take` of one post, and `ask` and `take` of a trader's old sign as the trader leaves.
- `hurry` in a tie at 88 and 90.5 seconds, a restart at sea, floods from up to three crewmates, and 5,000 voyages without a seed, which all differed.

The hour of silence, a full server and a network that drops without closing weren't tried.

### Known gaps, for the owner to decide
1. **A flood can delay a slow reader's vote, or cost them their seat.** At sea, one player sent `point k7` without pause. A crewmate read steadily, and typed `steer n` three seconds in.

   | The crewmate reads | Their vote |
   |-|-|
   | 100 KB a second or more | counted at once |
   | 10 KB a second | counted 9 seconds late |
   | 3 KB a second | counted 37 seconds late |
   | 1 KB a second | never counted: they were dropped at 61 seconds, though they never stopped reading |

   Rule 7 in NOTES.md excepts a stalled connection, and you chose to have no limit on sending. README.md named the lost seat, but not the late vote. These figures are for loopback, and a real network's will differ.
2. **Leaving and boarding again gives another trade.** With bo aboard, ann typed `take birds`, `leave`, `join` and `steer n` in each of three watches, and so read two signs in each for no share. The ticket says that she counts as a new player, but this gets around "once in a voyage".
3. **A stranger who knows the canoe's name can spend every share.** One boarded at sea, and all ten were gone within four watches. You chose open boarding, and README.md warns of it.

Two more gaps are as README.md describes them, and need no decision. A `--seed` that's a date was found from its ocean in 4 seconds. The median reply to `sail` took 0.38 ms with a following current and 0.47 ms against one, and the two ranges overlap widely.
