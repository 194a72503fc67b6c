# Surely That Was a Bear

This is a game for friends at their terminals. It's night at a campground, and everyone who connects is a hedgehog. Four campers lie in their tents, and guess what's outside from the sounds that reach them. You combine small noises into the sound of something enormous, scare them away, and eat their snacks.

## Starting the server
Build the server and start it:

    stet build
    tmp/main --listen 127.0.0.1:4000

Then connect from another terminal with any line client, such as `nc 127.0.0.1 4000`. The server is meant for people who trust each other, since one determined client can fill it or flood its chat.

Time passes in beats, and each action takes one. A beat is a second, unless you start the server with something like `--beat 2s`. A night is 360 beats, and ends with the morning log.

## Your first raid
On a fresh server, give your name and type the raid that you're offered. It takes about 40 seconds. The lines that you type are marked here with `>`.

    SURELY THAT WAS A BEAR
    It is dark, the campers have snacks, and you are a hedgehog.
    What's your name?
    > ann
    Welcome, ann. Type look for the map, or help.
    Priya scares easily. Try: go bucket, wear, go h2, snuffle, rustle, go priya, eat
    > go bucket, wear, go h2, snuffle, rustle, go priya, eat
    You wear the bucket like a very large hat.
    You snuffle into the bucket. HWOOORRGH.
    You thrash about in the dry leaves. CRASH, CRACKLE.
    Priya has a hand on the hamper, with 20 left. You need a scare.
    * Priya hears heavy steps, a great crashing and a deep growl to the east. [size 6: voice 3 + tread 3]
      "Nobody said there were wild boar here." Priya bolts for the car!
    You back out of the bucket.
    You tuck into Priya's marshmallows. Munch, munch, munch...
    * ann eats the last of Priya's marshmallows!

The bucket deepened your voice, and the dry leaves at h2 made your rustle heavy. Priya took your noises for one large animal, and ran. Now type `sleep` to bring on the morning, and read what each camper heard. `look` shows the map, and `help` lists the commands.

## The campers
A camper takes noises for one animal if they come close together, from about the same direction. What happens next depends on how large that animal seems.

| Camper | Brings a flashlight at | Hides at | Flees at, to begin with |
|-|-|-|-|
| Priya | 3, a raccoon | 4, a badger | 6, a wild boar |
| Gus | 2, a hedgehog | 6, a wild boar | 8, a bear |
| Marge | 3, a raccoon | 6, a wild boar | 10, something enormous |
| Dot | 2, a hedgehog | 8, a bear | 10, something enormous |

You can `eat` at a camper's hamper while they hide or have fled. If a flashlight comes out, `curl` up or get clear, or you'll be shooed back to the burrow.

An animal's size is its deepest voice (up to 3, from a bucket), plus its heaviest tread (up to 3, from a rustle in dry leaves), plus 2 for each stride. A stride is a rustle one beat after another, at least 8 degrees further round the tent. Distance and obstacles make everything seem smaller. `look` says how you'd sound from where you are, and gives your bearing from the tent, where north is 0 and east is 90.

## Playing on
This section has what you need to play well, and [NOTES.md](NOTES.md) has the fine print.

### Being a bear
Alone, you can pass for a wild boar at best. For a bear, you need a stride and a friend. On a fresh server, one of you types:

    go k5, wear, go h4
    ready snuffle, rustle

The other types:

    go h5
    ready wait 2, rustle

Once you're both in place and have kept quiet for two beats, either of you types `cue`, and you both see this:

    * Priya hears a great crashing, a deep growl and 1 long stride to the east. [size 8: voice 3 + tread 3 + strides 2]
      "Surely that was a bear." Priya bolts for the car!

### Scurrying
`scurry s`, or any of the eight directions, moves you one square and rustles as you land, in one beat. The rustle takes the place of your footstep, sounds as `rustle` would on the new square, and can be part of a stride. `scurry west 3` repeats it. A bucket stays on, and whatever blocks a step blocks a scurry.

So you can run past a friend and add the next stride. With you in a bucket at h3 and your friend at h4, these two parts make size 10:

    ready snuffle, rustle, s, scurry s
    ready wait 2, rustle

A camper listens to one animal for eight beats at most. Footsteps count toward an animal's eight beats, so keep quiet for two beats before a cue. If it comes just one beat after you arrive, this act loses its last stride and is size 8.

You can take a stride alone too, with `rustle, scurry s`. But an act that sounds like just one hedgehog is never more than size 7, even if friends made it. It keeps all its strides, and if its parts add up to more than 7, the news says so:

    [size 7: voice 3 + tread 3 + strides 4, but it sounds like one hedgehog]

For a bear, a friend has to do what you couldn't: make a noise on the same beat as yours, or from another direction a beat before or after it.

### Campers learn
A *scare* is a guess that makes a camper hide, start hiding again, or flee. Until dawn, the camper remembers its size and the bearing of its last sound, and `look` lists them:

    Wise to: size 6 at bearing 90, size 8 at bearing 104.

An animal that's large enough to hide from is an *old trick* if one of those was at least as large, and within 45 degrees of its last sound. "Not that again." It scares nobody: a listening camper brings the flashlight, and one who is hiding or searching carries on. So be bigger, or come from another side.

The campers come for a *stay* of four nights, and grow bolder as it goes on. After a flight, a camper flees only from a larger size than that one, and `look` shows the new number. The sizes for flashlights and hiding never change.

### The score
A snack earns 1 point. Each hedgehog with a sound in a scare earns 3 if the camper hides, or 10 if the camper flees. Points go to your name and last for the stay, even if you leave. `score` shows the first ten, and your own row if that's further down:

    Scores, night 2 of 4:
    1. ann 39 (snacks 10, hidings 3, flights 2)
    2. bo 20 (snacks 10, hidings 0, flights 1)

Everyone gets the table at dawn. After the fourth night, whoever is first is the bear of the stay, and at the next dusk the scores and the campers' nerve start afresh.

### Chat
`say` talks to everyone. A long message comes in pieces of at most 60 bytes, each under its speaker's name, so that it can't wrap and pass for someone else's. This protects terminals of 80 columns or more.

## What's proved, and what's only tested
`stet prove` checks the proofs, and `stet test --scripts` runs the tests. Each proof is about calls that finish, and none rules out a crash.

### What a camper hears
It's proved that:
- A camper who hasn't fled notices just the noises that reach the tent, each once, weakened by distance and obstacles. Each comes from the direction of the spot where it was made.
- A noise that doesn't reach the tent leaves the camper as they were. A sound only runs on from a noise that its hedgehog made a beat before, and that reached the same tent.
- Over a whole night, each sound that a camper notices goes into exactly one imagined animal.
- Any two sounds of one animal are within 45 degrees and fall within eight beats. There's at most one silent beat from each to the next, and those of one beat are in order of bearing.

Which noise each action makes is only tested, and so are the volumes and what each obstacle takes. Working out a direction and finding the squares in the way are tested for every two spots on the map.

It's also only tested that sounds which agree do merge, that they join the older animal, and that their bearings settle which animal that is. Tests check that a camper's guesses are the same in any order of joining, and without the noises that don't reach the tent.

### How large an animal seems
It's proved that:
- A guess has the deepest voice, the heaviest tread and the longest run of strides among all of its animal's sounds. Its size is their sum, at 2 for a stride, but is capped at 7 if they sound like one hedgehog.
- An animal of size 8 or more was made by at least two hedgehogs, on any pitch and any night.
- Until somebody scurries that night, the cap makes no animal smaller.

It's only tested that no sound makes an animal smaller, and that each size is called by the right name, so that it takes size 8 to be a bear. That friends can make a bear is only tested too.

### What a camper does and learns
It's proved that:
- A calm camper hides or flees exactly when a guess is large enough and is no old trick. Until a camper has had a scare tonight, any animal that's large enough to hide from is one.
- An animal is an old trick just when it's large enough to hide from, its camper hasn't fled, and one remembered scare was at least as large and within 45 degrees.
- An old trick is never a scare. A listening camper searches, and any other is left as they were.
- A camper remembers just tonight's scares, in order, and each comes from sounds that reached that tent.
- A camper flees just when a scare is as large as their "flees at" size, which then becomes the scare's size plus one. That lasts from night to night, and starts afresh after every fourth.

The sizes in the table of campers are only tested, as are when a flashlight comes out and how long a scare lasts. It's also only tested that what's remembered is the size and the last sound's bearing, and that the oldest animal is judged first.

### Scurries and snacks
It's proved that:
- A scurry ends just where a step would, which is one square away, on grass, leaves or a bush. It makes one noise there, the same as a rustle on that square. If a step would be blocked, it makes no move and no noise.
- A camper loses snacks only while hiding or fled, and never more than there were. Each is put down to one thief.
- `eat` is refused where there's no hamper, and nowhere else.

It's only tested that a scurry goes in the direction that was typed, that an open square never blocks it, and that a blocked one ends the plan. It's also only tested that the thief is at that camper's hamper and takes one snack a beat, and that the plan goes on at an empty hamper.

### The log and the score
It's proved that:
- The report that the log is written from has every sound that reached each camper, once, and no other. It lists the hedgehogs who really made each animal, and each camper's own lost snacks.
- The log picks out all of a camper's animals, in order of time, and its line for a camper's losses has that camper's count.
- A name's counts of snacks, hidings and flights are just those of this stay. It has one for each snack that's put down to it, and one for each scare in which it made a sound.

The rest of the log's text is only tested, including its totals and its choice of the three largest animals. So are turning the counts into points, laying out and sending the table, and naming the bear of the stay.

### Names and chat
It's proved that:
- A name is granted just when it's free, and is then taken until it's freed.
- A connection only signs in, chats or gives orders under a name that it was granted. It frees no other, and neither chats nor gives orders once it has freed its own.
- A name is 1 to 16 letters, and a message has no ASCII control character, such as a line ending.
- Each line that a message is laid out in begins with the speaker's `<name> `, and is at most 79 bytes. Cutting a message into pieces loses nothing but spaces.

That no piece splits a code point's bytes is checked on every call. Where the breaks fall is only tested, and so is that players are sent a line for every piece, together and in order. It's also only tested that Unicode's other controls are refused, that a name is freed however its connection ends, and that no player can hold up the night or crowd out its news.

### Everything else
Walking, buckets, flashlights, cues, the passing of nights and the limits on connections are only tested. So are the words of the news and the screens, and who is told what.

The tests play whole nights at random, with 1 to 12 hedgehogs and on every pitch, beside a plain model that works out the noises for itself. Half have scurries, and some go on into a second stay. The news of each guess, the whole log and the scores have to match the model's word for word. There are also tests of players acting at once, and of 200 players on real sockets.

## The code
The modules are in `src/`.
- `ground`, `sound`, `mind`, `guess`, `camper` and `flashlight` follow a noise from where it's made to what a camper does about it.
- `camp` has the game's state and the outline of a beat. It follows each hedgehog's `plan`, and reports each `event`. Its parts are in `camp/`:
  - `orders` has what players tell their hedgehogs between two beats.
  - `actions` and `reactions` are the hedgehogs' half of a beat and the campers' half.
  - `dawn_and_dusk` ends one night and begins the next.
  - `bear_proof` shows that a bear takes two, and `cap_proof` that the cap on size only matters after a scurry.
- `history` knows who really made each noise, and `truth` has the terms in which claims compare the log and the scores with what really happened.
- `score` keeps each name's points and lays out their table, and `stay` says which nights belong together.
- `narrate`, `view`, `morning`, `chat` and `words` write what players read, and `command` parses what they type.
- `main`, `talk` and `state` are the server.

A rule's tests are in the `.tests` file beside its module or part. These tests span several:
- `scenes/` runs the whole server on a simulated network, with a file for each subject. Its helpers are in `scenes/players.tests`, and those for tests that play a camp directly are in `helpers.tests`.
- `model_camper.tests` and `model_camp.tests` are the plain model, and `nights.tests` plays it beside the real camp. `model_chat.tests` is a plain way to cut up a message.
- `deeds.tests` plays generated deeds near a tent, and checks the log, the snacks and the buckets.
- `hearing.tests` plays random acts twice, in another order of joining or without their unheard noises, and compares the campers.
- `test/run.stet`, at the top of the project, fills the built server with 200 players for a night.
