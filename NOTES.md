# Notes

## Open questions
There are none.

## Rules that must always hold
1. A camper guesses and learns only from sounds that reach the tent, after distance and obstacles have weakened them. Who made them, the order in which players joined, and noises that don't reach the tent make no difference.
2. Noises merge into one imagined animal only when their timing and direction agree.
3. Each sound belongs to at most one imagined animal per listener.
4. It takes more than one hedgehog to sound like a bear.
5. No old trick ever scares a camper, and a camper's first animal of a night that's large enough to hide from always does.
6. A scurry moves a hedgehog one square at most, and never where a step couldn't go. It makes one noise at most, from the square where it lands.
7. Nobody gets a snack unless its owner is hiding or has fled, and no snack is eaten twice.
8. The morning log tells the truth about what each camper heard and how much food disappeared.
9. Every point is for a snack or a scare of this stay that the name really had a part in, and each is counted just once.
10. No player can speak in another's name. A name has one holder at a time, and every line of chat begins with its real speaker's name and is at most 79 bytes without its line ending.
11. Chat splits no character that would fit in a piece, except that a plain space is a place to break, whatever joins it.
12. No player can freeze the night for the others, or crowd out its news with chat.

## Other rules that a player would notice
These are the ones that neither SPEC.md nor README.md gives.

Sound
- A noise loses 1 volume for each square of distance, 1 for each square of bush or tent in the way, 2 for a tree and 8 for a wall. Water takes nothing.
- Volumes are 3 for a step on grass, 5 for chewing, 6 for a snuffle, 7 for a step in leaves or a rustle on grass, 11 for a rustle in leaves and 12 for a snuffle in a bucket.
- A step in leaves counts as tread 2. A sound needs 3 volume left to count as 2, and 5 to count as 3.
- Sounds agree if none is more than 45 degrees from any other, no silence between them is longer than one beat, and they all fall within eight beats.
- A camper merges the sounds of one beat in order of their bearing from the tent, lowest first. That settles which animal each joins, which new animal is older, and which sound is an animal's last.
- A sound that agrees with two imagined animals joins the older one.
- The log names an animal's makers in the order in which the camper merged their sounds. Those of one beat and one bearing are in the order of joining.
- Several strides add up only if they follow one another the same way round the tent.
- A hedgehog on the move is heard to be: when it makes noises on two beats running, on different squares, the second runs on from the first, for each camper whose tent both reached. A camper can hear what sort of noise a sound runs on from (a step, a rustle, a voice or chewing), but not whose.
- An animal sounds like one hedgehog unless two of its sounds fall on one beat, or one comes a beat after another, from a different bearing, without running on from that sort of noise.

Campers
- A camper decides on an animal after two silent beats, or on its eighth beat. Animals decided on one beat are judged oldest first.
- A guess at dawn can be a scare like any other.
- For a camper who is in the car, nothing is an old trick.
- An old trick isn't remembered, and adds no time to a hiding or a search. The log adds "again" to what it was taken for.
- Hiding lasts 15 beats, and another scare starts it again. Fleeing lasts 40, and a camper hears nothing from the car.
- Everyone is told of a search, a hiding or a flight. Only those who made the noise are told of a shrug, or of an old trick that a camper carries on through.
- A flashlight comes on 4 beats after the warning, and stays on for 4. It reaches 8 squares, 30 degrees to each side of the last sound.
- A bush, or anything solid in the way, hides a hedgehog. Curling up does too, except right beside the tent. Any action but `wait` uncurls it.
- A hedgehog who is seen goes back to the burrow, and loses its plan, its part and its bucket.

Hedgehogs
- A new line of actions goes on the end of the plan, which holds 60. An action that can't be done ends the whole plan.
- Hedgehogs can share a square. They act in the order in which they joined, which settles who gets a bucket or the last snack.
- A blocked scurry makes no noise, and still uncurls a hedgehog, as a blocked step does.
- `go` takes a shortest way, and keeps off leaves where the next step has a choice.
- There are three buckets. One works for anyone on its square, or for its wearer alone. It comes off to eat, or when its wearer leaves.
- `eat` takes one of a hamper's 20 snacks each beat. At a guarded hamper it waits for a scare, unless the plan has more to do.
- At an empty hamper, `eat` takes one beat and says "There's nothing to eat here.", and the plan goes on. It makes no noise, and a bucket stays on. Where there's no hamper at all, it ends the plan.
- Anyone can give a cue, which replaces the plans of all who are ready.

Nights
- Morning comes early if every snack is gone or every player has typed `sleep`. Any other order wakes a sleeper.
- Morning lasts 20 beats. Then the hampers are full, the buckets are back, and each camper has moved on by one pitch.
- The stays are nights 1 to 4, 5 to 8, and so on. The nights' numbers and the pitches go on from one stay to the next.
- A newcomer is given a raid on Priya to try, unless her snacks are gone or she has been scared tonight. In the morning it's for the coming night.
- That raid can walk into another camper's flashlight, as it does past Dot on night 1 if the only free bucket lies at t13.
- Time stands still while nobody is playing.
- The log at dawn counts all that each camper heard, and spells out the three largest animals. `log gus` has them all, until the next dawn.

The score
- Whoever takes a name next has its points.
- `score` answers at once, by night or morning, and wakes no sleeper. In the morning, its heading has the night that has just ended.
- It lists only names with points, highest first and then alphabetically. Equal points share a place, as in 1, 1, 3.
- The table at dawn has just the first ten rows. It follows the morning log, and `log` doesn't repeat it.
- All who are first share the title of bear of the stay, which goes to `nobody` if no one has scored. Six or more are shortened, as in `a, b, c, d and 8 others`.

Chat
- Each piece is the longest that fits and is followed by a space or by the end of the message. If there's no such piece, it's as many whole characters as fit.
- A character is what a reader sees as one, such as a letter with its marks, or a flag, which Unicode calls a grapheme cluster. One that's over 60 bytes begins a new piece, and is cut after as many whole code points as fit.
- Only the plain space counts as a space. It does so even with an accent on it, which then begins the next piece, or after a sign that joins what follows it, such as U+0600. Spaces at a break are dropped, and those inside a piece stay.
- The pieces of one message come together and in order, and count as one line against the speaker's pace. A player who is far behind misses all of them or none.

Connections
- There's room for 200. A name is 1 to 16 letters, and is shown in lower case.
- A player may be named `nobody`. If that player wins, `Bear of the stay: nobody.` reads just as it does when no one has scored.
- Nothing is saved, and there are no accounts. A name is free once its player leaves, and the morning log counts its holders as one.
- A line is at most 400 bytes of printable UTF-8. After a burst of 20, lines are taken at 5 a second.
- Limits are for each connection, and there's none for an address. A line that never ends is skipped for as long as it goes on.
- A player who falls far behind misses lines, and is told so. The first to go are other players' chat, comings and goings, and calls of `ready`, `cue` and `sleep`, which never take the room that's kept for what happens on a beat.
- A client is disconnected after sending nothing for 30 minutes, or after its socket has been blocked for a minute.
