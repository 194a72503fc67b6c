# Reviews

## 2027-01-07, at 29070e1
I played the built server over sockets, and found one bug.

Tried: the ticket's cases, and other scurries alone, in pairs, blocked and out of earshot; odd numbers, places, names and text; lines at the size limit, in parts and half closed; the newcomer's raid on five nights; 30 callers after one name; a stay of 200 random players, and a night of 200 scurrying at one tent; a chat flood with a client that never reads and a line that never ends; 30 minutes of silence; and a restart.

### Bug: a rustle that never reaches the tent changes the camper's guess
On a fresh server, ann types `go r7, wear, go r13`, and bo types `go q15`. A rustle at q15 doesn't reach Dot: bo's `look` says `a rustle is tread 0`, and `rustle 3` there leaves nothing in `log dot`. Ten beats after both are in place, ann types `ready snuffle, rustle`, bo types one of these, and ann types `cue`.

| bo's part | What Dot does |
|-|-|
| `ready wait 2, scurry ne` | She hides from `[size 8: voice 3 + tread 3 + strides 2]`, and each gets 3 points. |
| `ready wait, rustle, scurry ne` | She hears `[size 6: voice 3 + tread 3]` and brings the flashlight. Both are shooed home, and nobody scores. |

**The right answer** is size 8 both times. The same three noises reach Dot, on the same beats and from the same squares: ann's snuffle and rustle at r13, and then bo's rustle at r14. Only the rustle at q15 differs, and SPEC.md says "Campers judge only from sounds that reach them", as do rules 1 and 10. NOTES.md lets a camper hear what a sound "runs on from", but that can't overrule the spec. bo also does just what README.md asks of a friend, with a noise from another direction a beat after ann's.

A plain run-up meets it too. From p15, `ready wait, scurry e, scurry ne` gives size 6, and `ready wait, e, scurry ne` gives size 8, though Dot hears neither the scurry nor the step to q15.

### For the owner to decide
I saw each of these. They look deliberate, but could hurt a player.
- **Friends can be held below a bear even when every noise is heard.** With both at h4, ann in a bucket plays `snuffle`, and bo plays `wait, rustle, scurry s`. That's size 6, and nothing says why the stride was lost. It's the open question in NOTES.md.
- **A bucket can make a lone act smaller.** At h3, `rustle, scurry s, scurry s` is size 7. With a snuffle in a bucket first, it loses both strides and is size 6.
- **Chat can break inside what a reader sees as one character.** `say สวัสดีครับทุกคนคืนนี้เราจะไปที่เต็นท์ของปรียากัน` puts the tone mark of `นี้` at the start of the next line, and eight `🇫🇷` have the last one cut in two. Should rule 8 cover these?
- **A stranger can take a dropped player's name and points.** ann scored 30 and lost her connection, and the next caller to type `ann` had the 30.
- **A restart loses the stay,** with all its scores.

## 2027-01-07, at 3531ccc
I looked where the review above didn't, and found one more bug. The code hasn't changed since that review, so its bug is still open.

Tried over sockets: the same act with the players joined in another order, or with their parts swapped; a 201st caller; 200 players who all ask for a log of 440 animals; a 200-way tie for bear of the stay; names and chat that look like commands or HTTP; and a server paused for 60 beats. Tried through a caller that isn't committed: 919 random nights without a scurry, which match those of 3ae8f5a, from before scurrying, word for word; the newcomer's raid with the last free bucket on every square, on every pitch; and README.md's two acts for friends, with many timings.

### Bug: what a camper guesses and learns depends on who made the sounds
When two noises fall on one beat, the result changes with which of their makers joined first. It takes no scurry.

**What she learns.** On a fresh server, ann joins and then bo. One types `go k5, wear, go h3`, and the other `go h5`. Ten beats after both are there, the one at h3 types `ready snuffle`, the other types `ready rustle`, and one gives the `cue`. Priya flees from size 6. Once she's back, the one in the bucket types `go f6, wait 10, snuffle, rustle`, which is size 4 at bearing 135.

| Who is at h3 | What Priya remembers | What she makes of the act at f6 |
|-|-|-|
| ann | `size 6 at bearing 104` | "Not that again." She brings the flashlight, and it earns nothing. |
| bo | `size 6 at bearing 76` | She hides, and it earns 3 points. |

**What she guesses.** On a fresh server, ann types `go k5, wear, go f2`, bo types `go h4`, and cy types `go f6`. Ten beats after all are there, ann types `ready snuffle`, bo and cy each type `ready rustle`, and ann types `cue`.

| Order of joining | What Priya does |
|-|-|
| ann, bo, cy | She flees from `[size 6: voice 3 + tread 3]`, and ann and bo get 10 points each. |
| cy, bo, ann | She hears `[size 3: voice 0 + tread 3]` and brings the flashlight. bo is shooed home, and nobody scores. |

**The right answer** is the same in both rows of each table, whichever that is. The same noises reach the tent, on the same beats and from the same squares. SPEC.md says "Campers judge only from sounds that reach them", and rule 10 says that what a camper learns comes "never from who made them". NOTES.md does have hedgehogs act in the order in which they joined, but only says that this "settles who gets a bucket or the last snack". README.md tells friends to make a noise on the same beat, so ordinary play meets this. It also says that rules 1 and 10 can fail "once somebody scurries", which leaves this out.

### For the owner to decide
I saw each of these over sockets. They follow the rules, but could hurt a player.
- **A prompt cue spoils README.md's act of size 10.** ann types `go k5, wear, go h3` as bo types `go h4`, and the cue comes just over a beat after she arrives. Their footsteps use up part of the animal's eight beats, so the last stride is cut off and it's size 8. Two beats later it's 10. Neither README.md nor `help` says to let the footsteps die away.
- **The newcomer's raid can walk into another camper's flashlight.** On night 1, with two buckets worn and the third dropped at t13, Dot shoos the newcomer home before Priya hears anything. On each of Priya's pitches, 5 to 7 of the 343 squares where that bucket could lie leave the newcomer with no snack.
- **A player can be named `nobody`.** When that player wins, everyone is told `Bear of the stay: nobody.`, just as when no one has scored.
