// The screens that a player can ask for.
import ./camp { Camp }
import ./ground { Spot }
import ./narrate

pub const help = """
  Each action takes one beat. Chain them with commas, and add a number to repeat one.
    n s e w ne nw se sw   take a step
    go PLACE              walk to a spot such as h4, or to leaves, bush or burrow
    wait                  keep quiet for a beat
  These happen at once:
    stop                  forget your plan
    look, who, say WORDS, help, quit

  """

const legend: List<Text> = [
  "@ you",
  "& other hedgehogs",
  "O burrow",
  "% dry leaves",
  "* bush",
  "Y tree",
  "# washhouse",
  "~ pond",
]

pub fn look(game: Camp, name: Str) -> Text {
  here = game.hedgehog(name).spot
  "{map(game, here)}You're at {here.label()}, {narrate.footing(here.terrain())}.\n"
}

fn map(game: Camp, here: Spot) -> Text {
  var marks = Map<Spot, Text>()  // A later mark covers an earlier one.
  marks[ground.burrow] = "O"
  for _, hedgehog in game.hedgehogs { marks[hedgehog.spot] = "&" }
  marks[here] = "@"

  var text = "   a b c d e f g h i j k l m n o p q r s t u v w x y z\n"
  for row, spots in ground.spots().chunks(ground.width).list() {
    text.add("{row + 1}".pad_start(2))
    for spot in spots {
      text.add(if marks.get(spot) is some(mark) { " {mark}" } else { " {spot.terrain().symbol}" })
    }

    if legend.get(row) is some(entry) { text.add("   {entry}") }
    text.add("\n")
  }

  text
}

pub fn who(game: Camp) -> Text {
  game.hedgehogs.map((name, hedgehog) => "{name} is at {hedgehog.spot.label()}.\n").join("")
}
