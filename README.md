# Surely That Was a Bear

A campground at night, where hedgehogs combine small noises into the sound of something enormous, and scare campers away from their snacks. It's a TCP server, and everyone who connects is a hedgehog.

    stet build
    tmp/main --listen 127.0.0.1:4000

Connect with any line client, such as `nc 127.0.0.1 4000`, and type a name. `look` shows the map and `help` lists the commands. Each action takes one beat, which is a second unless you pass something like `--beat 2s`. A night is 360 beats, and ends with the morning log.

## Playing
On the first night, this gets you all of Priya's marshmallows:

    go bucket, wear, go h4, snuffle, rustle, go priya, eat

Alone, you can pass for a wild boar at best. For a bear, you need a stride, and so a friend. One of you types

    go k5, wear, go h4
    ready snuffle, rustle

and the other

    go h5
    ready wait 2, rustle

Once you're both in place, either of you types `cue`:

    * Priya hears a great crashing, a deep growl and 1 long stride to the east. [size 8: voice 3 + tread 3 + strides 2]
      "Surely that was a bear." Priya bolts for the car!

An animal's size is its deepest voice (up to 3, from a bucket), plus its heaviest tread (up to 3, from a rustle in dry leaves), plus 2 for each stride. A stride is a rustle one beat after another, at least 8 degrees further round the tent. Distance and obstacles make everything seem smaller, and `look` says how you'd sound from where you are.

| Camper | Brings a flashlight at | Hides at | Flees at |
|-|-|-|-|
| Priya | 3, a raccoon | 4, a badger | 6, a wild boar |
| Gus | 2, a hedgehog | 6, a wild boar | 8, a bear |
| Marge | 3, a raccoon | 6, a wild boar | 10, something enormous |
| Dot | 2, a hedgehog | 8, a bear | 10, something enormous |

You can `eat` at a camper's hamper while they hide or have fled. If a flashlight comes out, `curl` up or get clear, or you'll be shooed back to the burrow. [NOTES.md](NOTES.md) has the fine print.

## What's proved, and what's tested
Proved:
- A noise that distance and obstacles have used up leaves no trace on a camper. One that arrives never seems larger than it was, and a faint one seems small. Measuring the distance and finding the obstacles are only tested.
- Any two sounds of one imagined animal are within 45 degrees and fall within eight beats, and there's at most one silent beat from each to the next. Working out a direction is only tested.
- Each sound that a camper takes in goes into exactly one imagined animal. That no noise is played to a camper twice is checked at run time.
- A camper loses snacks only while hiding or fled, never more than there were, and each is put down to one thief.
- Sounds can't add up to a bear without rustles from two directions on consecutive beats. That a lone hedgehog can't make those is only tested.

Only tested: that sounds which agree do merge, the sizes and the campers' reactions, walking, buckets, flashlights, cues, the morning log, and everything about connections. The tests include whole nights of random play, players acting at once, and 200 players on real sockets.

## The code
- `ground`, `sound`, `mind`, `guess`, `camper` and `flashlight` follow a noise from where it's made to what a camper does about it.
- `camp` plays the beats, following each hedgehog's `plan`, and reports each `event`.
- `narrate`, `view`, `morning` and `words` write what players read, and `command` parses what they type.
- `main`, `talk` and `state` are the server.
