# Notes

## Open questions
- Should a space with an accent on it be a place to break? Unicode counts the two as one character, which rule 8 would keep whole, but breaks at spaces were to stay as they were. For now it's a space like any other, and the accent begins the next piece, where it sits on the space after the speaker's name. The same goes for a space after a sign that joins what follows it, such as U+0600.

## Rules that must always hold
1. A camper judges only from sounds that reach the tent, after distance and obstacles have weakened them.
2. Noises merge into one imagined animal only when their timing and direction agree.
3. Each sound belongs to at most one imagined animal per listener.
4. Nobody gets a snack unless its owner is hiding or has fled, and no snack is eaten twice.
5. The morning log tells the truth about what each camper heard and how much food disappeared.
6. It takes more than one hedgehog to sound like a bear.
7. No player can freeze the night for the others, or speak in another's name.
8. Every line of chat begins with its real speaker's name, is at most 79 bytes without its line ending, and splits no character that would fit in a piece. Chat can't crowd out the night's news.
9. A name has one holder at a time.
10. No old trick ever scares a camper. What a camper learns comes only from sounds that reached that tent, never from who made them.
11. Every point is for a snack or a scare of this stay that the name really had a part in, and each is counted just once.
12. A camper's first animal of a night that's large enough to hide from is always a scare.
13. A scurry moves a hedgehog one square at most, and never where a step couldn't go. It makes one noise at most, from the square where it lands.
14. The rules for scurrying change nothing about a night on which nobody scurries.
15. Neither the order in which players joined, nor a noise that doesn't reach the tent, changes what a camper makes of the noises that do.

## Other rules that a player would notice
Sound
- A noise loses 1 volume for each square of distance, 1 for each square of bush or tent in the way, 2 for a tree and 8 for a wall. Water takes nothing.
- Volumes are 3 for a step on grass, 5 for chewing, 6 for a snuffle, 7 for a step in leaves or a rustle on grass, 11 for a rustle in leaves and 12 for a snuffle in a bucket.
- A step in leaves counts as tread 2. A sound needs 3 volume left to count as 2, and 5 to count as 3.
- Sounds agree if none is more than 45 degrees from any other, no silence between them is longer than one beat, and they all fall within eight beats.
- A sound that agrees with two imagined animals joins the older one.
- The log names an animal's makers in the order in which the camper took in their sounds. Those of one beat and one bearing are in the order of joining.
- Several strides add up only if they follow one another the same way round the tent.
- A hedgehog on the move is heard to be: when it makes noises on two beats running, on different squares, the second runs on from the first, for each camper whose tent both reached. A camper can hear what sort of noise a sound runs on from (a step, a rustle, a voice or chewing), but not whose.
- An animal sounds like one hedgehog unless two of its sounds fall on one beat, or one comes a beat after another, from a different bearing, without running on from that sort of noise.

Campers
- A camper decides on an animal after two silent beats, or on its eighth beat. Animals decided on one beat are judged oldest first.
- A scare is a guess that makes a camper hide, start hiding again, or flee, even at dawn. Until dawn, the camper remembers its size and the bearing of its last sound.
- An animal large enough to hide from is an old trick if one remembered scare was both at least as large and within 45 degrees of this animal's last sound. For a camper who is in the car, nothing is an old trick.
- An old trick is no scare, and isn't remembered. A listening camper brings the flashlight, and one who is hiding or searching carries on, with no added time. The remark is "Not that again.", and the log adds "again".
- After a flight, a camper flees only from a larger size than that one, for the rest of the stay. The sizes for flashlights and hiding never change.
- Hiding lasts 15 beats, and another scare starts it again. Fleeing lasts 40, and a camper hears nothing from the car.
- Everyone is told of a search, a hiding or a flight. Only those who made the noise are told of a shrug, or of an old trick that a camper carries on through.
- A flashlight comes on 4 beats after the warning, and stays on for 4. It reaches 8 squares, 30 degrees to each side of the last sound.
- A bush, or anything solid in the way, hides a hedgehog. Curling up does too, except right beside the tent. Any action but `wait` uncurls it.
- A hedgehog who is seen goes back to the burrow, and loses its plan, its part and its bucket.

Hedgehogs
- A new line of actions goes on the end of the plan, which holds 60. An action that can't be done ends the whole plan.
- Hedgehogs can share a square. They act in the order in which they joined, which settles who gets a bucket or the last snack.
- A blocked scurry makes no noise, and still uncurls a hedgehog, as a blocked step does.
- `go` takes a shortest way, and keeps off leaves where the next step has a choice.
- There are three buckets. One works for anyone on its square, or for its wearer alone. It comes off to eat, or when its wearer leaves.
- `eat` takes one of a hamper's 20 snacks each beat. At a guarded hamper it waits for a scare, unless the plan has more to do.
- At an empty hamper, `eat` takes one beat and says "There's nothing to eat here.", and the plan goes on. It makes no noise, and a bucket stays on. Where there's no hamper at all, it ends the plan.
- Anyone can give a cue, which replaces the plans of all who are ready.

Nights
- Morning comes early if every snack is gone or every player has typed `sleep`. Any other order wakes a sleeper.
- Morning lasts 20 beats. Then the hampers are full, the buckets are back, and each camper has moved on by one pitch.
- A stay is four nights: 1 to 4, 5 to 8, and so on. At the dusk that begins one, scores and nerve are as on night 1. The nights' numbers and the pitches go on.
- A newcomer is given a raid on Priya to try, unless her snacks are gone or she has been scared tonight. In the morning it's for the coming night.
- Time stands still while nobody is playing.
- The log at dawn counts all that each camper heard, and spells out the three largest animals. `log gus` has them all, until the next dawn.

The score
- A snack earns its eater 1 point. Each hedgehog with a sound in a scare earns 3 if the camper hides, or 10 if the camper flees, once for each scare.
- Points go to the name, even if its player has left, and last for the stay. Whoever takes that name next has them.
- `score` answers at once, by night or morning, and wakes no sleeper. In the morning, its heading has the night that has just ended.
- It lists names with points, highest first and then alphabetically. Equal points share a place, as in 1, 1, 3. It shows the first ten rows, and then the asker's own if that's further down.
- At each dawn, everyone is sent those ten rows after the morning log, and `log` doesn't repeat them. A stay's last morning then names all who are first, or `nobody`, as the bear of the stay. Six or more are shortened, as in `a, b, c, d and 8 others`.

Chat
- A message is shown in pieces of at most 60 bytes, each on its own line that begins with the speaker's `<name> `.
- Each piece is the longest that fits and is followed by a space or by the end of the message. If there's no such piece, it's as many whole characters as fit. So one that's over 60 bytes begins a new piece.
- Only the plain space counts as a space. Spaces at a break are dropped, and those inside a piece stay.
- The pieces of one message come together and in order, and count as one line against the speaker's pace. A player who is far behind misses all of them or none.

Connections
- There's room for 200. A name is 1 to 16 letters, and is shown in lower case.
- Nothing is saved, and there are no accounts. A name is free once its player leaves, and the morning log counts its holders as one.
- A line is at most 400 bytes of printable UTF-8. After a burst of 20, lines are taken at 5 a second.
- Limits are for each connection, and there's none for an address. A line that never ends is skipped for as long as it goes on.
- A player who falls far behind misses lines, and is told so. The first to go are other players' chat, comings and goings, and calls of `ready`, `cue` and `sleep`, which never take the room that's kept for what happens on a beat.
- A client is disconnected after sending nothing for 30 minutes, or after its socket has been blocked for a minute.
