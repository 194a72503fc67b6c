# Surely That Was a Bear

A campground at night, where hedgehogs combine small noises into the sound of something enormous, and scare campers away from their snacks. It's a TCP server, and everyone who connects is a hedgehog.

    stet build
    tmp/main --listen 127.0.0.1:4000

Connect with any line client, such as `nc 127.0.0.1 4000`, and type a name. `look` shows the map and `help` lists the commands. Each action takes one beat, which is a second unless you pass something like `--beat 2s`. A night is 360 beats, and ends with the morning log.

The server is meant for friends, since one determined client can fill it or flood its chat.

## Playing
On the first night, this gets you all of Priya's marshmallows:

    go bucket, wear, go h4, snuffle, rustle, go priya, eat

Alone, you can pass for a wild boar at best. For a bear, you need a stride, and a friend. One of you types

    go k5, wear, go h4
    ready snuffle, rustle

and the other

    go h5
    ready wait 2, rustle

Once you're both in place and have kept quiet for two beats, either of you types `cue`:

    * Priya hears a great crashing, a deep growl and 1 long stride to the east. [size 8: voice 3 + tread 3 + strides 2]
      "Surely that was a bear." Priya bolts for the car!

An animal's size is its deepest voice (up to 3, from a bucket), plus its heaviest tread (up to 3, from a rustle in dry leaves), plus 2 for each stride. A stride is a rustle one beat after another, at least 8 degrees further round the tent. Distance and obstacles make everything seem smaller, and `look` says how you'd sound from where you are.

A camper merges the sounds of one beat in order of their bearing from the tent, lowest first, where north is 0 and east is 90. That settles which animal each joins, which new animal is older, and which sound is an animal's last. Who joined first only settles who gets a bucket or the last snack.

| Camper | Brings a flashlight at | Hides at | Flees at, to begin with |
|-|-|-|-|
| Priya | 3, a raccoon | 4, a badger | 6, a wild boar |
| Gus | 2, a hedgehog | 6, a wild boar | 8, a bear |
| Marge | 3, a raccoon | 6, a wild boar | 10, something enormous |
| Dot | 2, a hedgehog | 8, a bear | 10, something enormous |

You can `eat` at a camper's hamper while they hide or have fled. If a flashlight comes out, `curl` up or get clear, or you'll be shooed back to the burrow. [NOTES.md](NOTES.md) has the fine print.

### Scurrying
`scurry s`, or any of the eight directions, moves you one square and rustles as you land, in one beat. The rustle takes the place of your footstep, sounds as `rustle` would on the new square, and can be part of a stride. `scurry west 3` repeats it. A bucket stays on, and whatever blocks a step blocks a scurry.

So you can run past a friend and add the next stride. With you in a bucket at h3 and your friend at h4, these two parts make size 10:

    ready snuffle, rustle, s, scurry s
    ready wait 2, rustle

A camper listens to one animal for eight beats at most. Footsteps count toward an animal's eight beats, so keep quiet for two beats before a cue. If it comes just one beat after you arrive, this act loses its last stride and is size 8.

You can take a stride alone too, with `rustle, scurry s`. But an act that sounds like just one hedgehog is never more than size 7, even if friends made it. It keeps all its strides, and if its parts add up to more than 7, the news says so:

    [size 7: voice 3 + tread 3 + strides 4, but it sounds like one hedgehog]

For a bear, a friend has to do what you couldn't: make a noise on the same beat as yours, or from another direction a beat before or after it.

### Campers learn
A *scare* is a guess that makes a camper hide, start hiding again, or flee. Until dawn, the camper remembers its size and the bearing of its last sound, and `look` lists them:

    Wise to: size 6 at bearing 90, size 8 at bearing 104.

An animal that's large enough to hide from is an *old trick* if one of those was at least as large, and within 45 degrees of its last sound. "Not that again." It scares nobody: a listening camper brings the flashlight, and one who is hiding or searching carries on. So be bigger, or come from another side.

The campers come for a *stay* of four nights, and grow bolder as it goes on. After a flight, a camper flees only from a larger size than that one, and `look` shows the new number. The sizes for flashlights and hiding never change.

### The score
A snack earns 1 point. Each hedgehog with a sound in a scare earns 3 if the camper hides, or 10 if the camper flees. Points go to your name and last for the stay, even if you leave. `score` shows the first ten, and your own row if that's further down:

    Scores, night 2 of 4:
    1. ann 39 (snacks 10, hidings 3, flights 2)
    2. bo 20 (snacks 10, hidings 0, flights 1)

Everyone gets the table at dawn. After the fourth night, whoever is first is the bear of the stay, and at the next dusk the scores and the campers' nerve start afresh.

### Chat
`say` talks to everyone. A long message comes in pieces of at most 60 bytes, each under its speaker's name, so that it can't wrap and pass for someone else's. This protects terminals of 80 columns or more.

A piece ends at a space if it can, and otherwise after the last whole character that fits. A character is what a reader sees as one, such as a letter with its marks, or a flag, which Unicode calls a grapheme cluster. Only a character that's itself over 60 bytes is cut, after as many whole code points as fit.

## What's proved, and what's tested
Each proof is about calls that finish, and none rules out a crash.

| Rule | Proved | Only tested |
|-|-|-|
| What a camper hears | A camper who hasn't fled notices just the noises that reach the tent, each once, weakened by distance and obstacles. Each comes from the direction of the spot where it was made. | Which noise each action makes, and the tables of volumes and obstacles. Working out a direction and finding the squares in the way, which are tested for every two spots on the map. |
| | A guess has the deepest voice, the heaviest tread and the longest run of strides among all of its animal's sounds. Its size is their sum, at 2 for a stride, but 7 at most if they sound like one hedgehog. A calm camper hides or flees exactly when a guess is large enough and is no old trick. | That no sound makes an animal smaller. The words of the news, naming the creature, the sizes at which each camper hides and first flees, when a flashlight comes out, and how long a scare lasts. |
| Merging | Any two sounds of one imagined animal are within 45 degrees and fall within eight beats, and there's at most one silent beat from each to the next. | That sounds which agree do merge, and join the older animal. |
| One animal for each sound | Over a whole night, each sound that a camper notices goes into exactly one imagined animal. No noise is played to a camper twice. | |
| Snacks | A camper loses snacks only while hiding or fled, never more than there were, and each is put down to one thief. `eat` is refused where there's no hamper, and nowhere else. | That the thief is at that camper's hamper, and takes one snack a beat. What `eat` does at an empty hamper, and that the plan goes on. |
| The morning log | The report that the log is written from has every sound that reached each camper, once, and no other. It lists the hedgehogs who really made each animal, and each camper's own lost snacks. The log picks out all of a camper's animals, in order of time, and its line for a camper's losses has that camper's count. | The rest of the text: times, directions, descriptions, reactions, counts of creatures, shares, totals, the choice of the three largest, and putting the lines together. |
| No lone bear | An animal of size 8 or more was made by at least two hedgehogs, on any pitch and any night, with or without scurries. | That it takes size 8 to be called a bear. That friends can make a bear with a scurry, which works for some acts and not for all. |
| Other players | A connection only chats or gives orders in a name that it was granted. A name is 1 to 16 letters, and a message has no ASCII control character, such as a line ending. | That Unicode's other controls are refused, and that no player can hold up the night or crowd its news out of another's outbox. |
| Chat | Each line that a message is laid out in begins with the speaker's `<name> `, and is at most 79 bytes. Cutting a message into pieces loses nothing but spaces. No piece splits a code point's bytes, which is checked on every call. | Where the breaks fall, and so that a character which would fit in a piece stays whole. That every piece gets a line, and that players are sent just those lines, together and in order. |
| Names | A name is granted just when it is free, and is then taken until it's freed. A connection only signs in under a name that it was granted, frees no other, and neither chats nor gives orders once it has freed it. | That a name is freed once, however its connection ends, and the words of the welcome and the refusal. |
| Old tricks | An animal is an old trick just when it's large enough to hide from, its camper hasn't fled, and one remembered scare was at least as large and within 45 degrees. It's never a scare: a listening camper searches, and any other is left as they were. A camper remembers just tonight's scares, in order, and each comes from sounds that reached that tent. | That what's remembered is the size and the last sound's bearing, and that the oldest animal is judged first. Who is told, and the words of the news, the log, `look` and the hint. |
| | A camper flees just when a scare is as large as their "flees at" size, which then becomes the scare's size plus one. That lasts from night to night, and starts afresh after every fourth. | |
| The score | A name's counts of snacks, hidings and flights are just those of this stay: one for each snack that's put down to it, and one for each scare in which it made a sound. | Turning those counts into points, the order, places and words of the table, sending it, and naming the bear of the stay. |
| The first scare | Until a camper has had a scare tonight, any animal that's large enough to hide from is one. | |
| Scurrying | A scurry ends just where a step would, which is one square away, on grass, leaves or a bush. It makes one noise there, the same as a rustle on that square. If a step would be blocked, it makes no move and no noise. | That it goes in the direction that was typed, that an open square never blocks it, what the player is told, and that a blocked scurry ends the plan. |
| Nights with no scurry | Until somebody scurries that night, no animal is capped at size 7 for sounding like one hedgehog. | That the rest of such a night is as it would be without the action. |
| Joining, and unheard noises | A noise that doesn't reach the tent leaves the camper as they were. A sound runs on only from a noise that its hedgehog made a beat before, and that reached the same tent. | That a camper's guesses are the same without the unheard noises. |
| | An animal's sounds of one beat are in order of bearing, so its last sound has the highest bearing of its last beat. | That the bearings also settle which animal a sound joins and which new animal is older, and so that every order of joining gives the same guesses. |

Walking, buckets, flashlights, cues, the passing of nights and the limits on connections are only tested too. The tests play whole nights at random, with 1 to 12 hedgehogs and on every pitch, beside a plain model that works out the noises for itself. Half have scurries, and some go on into a second stay. The news of each guess, the whole log and the scores have to match the model's word for word. There are also tests of players acting at once, and of 200 players on real sockets.

## The code
- `ground`, `sound`, `mind`, `guess`, `camper` and `flashlight` follow a noise from where it's made to what a camper does about it.
- `camp` plays the beats, following each hedgehog's `plan`, and reports each `event`. Its parts are in `camp/`.
- `history` knows who really made each noise.
- `score` keeps each name's points and lays out their table, and `stay` says which nights belong together.
- `narrate`, `view`, `morning`, `chat` and `words` write what players read, and `command` parses what they type.
- `truth` has the terms in which `camp`'s claims compare the log and the scores with what really happened.
- `model_camper.tests` and `model_camp.tests` are the plain model, and `nights.tests` plays it beside the real camp. `model_chat.tests` is a plain way to cut up a message.
- `deeds.tests` plays generated deeds near a tent, and checks the rules that must always hold.
- `hearing.tests` plays random acts twice, in another order of joining or without their unheard noises, and compares the campers.
- `main`, `talk` and `state` are the server, and the tests in `scenes/` run it, with a file for each subject.
