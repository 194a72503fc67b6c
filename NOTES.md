# Notes

## Open questions
- SPEC.md doesn't say when timing and direction "agree". Here, sounds agree if none is more than 45 degrees from any other, no silence between them is longer than one beat, and they all fall within eight beats.
- SPEC.md doesn't say whether anything outlasts the server. Here nothing is saved, and there are no accounts.

## Rules that must always hold
1. A camper judges only from sounds that reach the tent, after distance and obstacles have weakened them.
2. Noises merge into one imagined animal only when their timing and direction agree.
3. Each sound belongs to at most one imagined animal per listener.
4. Nobody gets a snack unless its owner is hiding or has fled, and no snack is eaten twice.
5. The morning log tells the truth about what each camper heard and how much food disappeared.
6. It takes more than one hedgehog to sound like a bear.
7. No player can freeze the night for the others, or speak in another's name.
