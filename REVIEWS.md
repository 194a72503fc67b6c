# Reviews

## 2027-01-07, at 29070e1
I played the built server over sockets, and found one bug.

Tried: the ticket's cases, and other scurries alone, in pairs, blocked and out of earshot; odd numbers, places, names and text; lines at the size limit, in parts and half closed; the newcomer's raid on five nights; 30 callers after one name; a stay of 200 random players, and a night of 200 scurrying at one tent; a chat flood with a client that never reads and a line that never ends; 30 minutes of silence; and a restart.

### Bug: a rustle that never reaches the tent changes the camper's guess
On a fresh server, ann types `go r7, wear, go r13`, and bo types `go q15`. A rustle at q15 doesn't reach Dot: bo's `look` says `a rustle is tread 0`, and `rustle 3` there leaves nothing in `log dot`. Ten beats after both are in place, ann types `ready snuffle, rustle`, bo types one of these, and ann types `cue`.

| bo's part | What Dot does |
|-|-|
| `ready wait 2, scurry ne` | She hides from `[size 8: voice 3 + tread 3 + strides 2]`, and each gets 3 points. |
| `ready wait, rustle, scurry ne` | She hears `[size 6: voice 3 + tread 3]` and brings the flashlight. Both are shooed home, and nobody scores. |

**The right answer** is size 8 both times. The same three noises reach Dot, on the same beats and from the same squares: ann's snuffle and rustle at r13, and then bo's rustle at r14. Only the rustle at q15 differs, and SPEC.md says "Campers judge only from sounds that reach them", as do rules 1 and 10. NOTES.md lets a camper hear what a sound "runs on from", but that can't overrule the spec. bo also does just what README.md asks of a friend, with a noise from another direction a beat after ann's.

A plain run-up meets it too. From p15, `ready wait, scurry e, scurry ne` gives size 6, and `ready wait, e, scurry ne` gives size 8, though Dot hears neither the scurry nor the step to q15.

### For the owner to decide
I saw each of these. They look deliberate, but could hurt a player.
- **Friends can be held below a bear even when every noise is heard.** With both at h4, ann in a bucket plays `snuffle`, and bo plays `wait, rustle, scurry s`. That's size 6, and nothing says why the stride was lost. It's the open question in NOTES.md.
- **A bucket can make a lone act smaller.** At h3, `rustle, scurry s, scurry s` is size 7. With a snuffle in a bucket first, it loses both strides and is size 6.
- **Chat can break inside what a reader sees as one character.** `say สวัสดีครับทุกคนคืนนี้เราจะไปที่เต็นท์ของปรียากัน` puts the tone mark of `นี้` at the start of the next line, and eight `🇫🇷` have the last one cut in two. Should rule 8 cover these?
- **A stranger can take a dropped player's name and points.** ann scored 30 and lost her connection, and the next caller to type `ann` had the 30.
- **A restart loses the stay,** with all its scores.
