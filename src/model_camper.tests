// A plain camper, written from README.md and NOTES.md, down to the words that players read. It
// checks the real one, so it shares no rule or number with it: only names, and `ground`'s geometry.
import ./camper { Mood, Person }
import ./ground { Bearing, Spot }
import ./narrate { Notice }
import ./sound { Kind, Source }

data Heard { beat: Int, kind: Kind, heft: Int, bearing: Bearing, maker: Text, runs_on_from: Kind? }
type Deed = shrug | search | hide | flee | nothing

data Judged {
  sounds: List<Heard>,
  voice: Int,
  tread: Int,
  strides: Int,
  is_capped: Bool = false,  // at size 7
  deed: Deed = :nothing,
  is_old: Bool = false,
}

pub type Feat = snack | hiding | flight

pub data Listener {
  person: Person,
  tent: Spot,
  mood: Mood = :listening,
  reached: Map<(Text, Int), (Kind, Spot)> = Map(),  // the noises that got here, by name and beat
  this_beat: List<Heard> = [],
  imagined: List<List<Heard>> = [],
  judged: List<Judged> = [],
  eaters: List<Text> = [],
  fled_from: List<Int> = [],  // sizes, in this stay
  // The model does without the cap on what sounds like one hedgehog until somebody scurries, to
  // check that the cap changes no other night.
  has_cap: Bool = false,
}

// The kind, the volume and the heft.
table nature(source: Source) -> (Kind, Int, Int) {
  :grass_step     => (:step, 3, 1)
  :munch          => (:chewing, 5, 1)
  :snuffle        => (:voice, 6, 1)
  :leaf_step      => (:step, 7, 2)
  :grass_rustle   => (:rustle, 7, 1)
  :leaf_rustle    => (:rustle, 11, 3)
  :bucket_snuffle => (:voice, 12, 3)
}

// The sizes that bring a flashlight, hiding and flight.
table nerve(person: Person) -> (Int, Int, Int) {
  :priya => (3, 4, 6)
  :gus   => (2, 6, 8)
  :marge => (3, 6, 10)
  :dot   => (2, 8, 10)
}

pub fn angle_between(a: Int, b: Int) -> Int { min((a - b).abs(), 360 - (a - b).abs()) }

pub fn Listener.hear(edit self, beat: Int, source: Source, spot: Spot, maker: Str) {
  (kind, volume, heft) = nature(source)
  left = volume
    - ground.distance(spot, @tent)
    - ground.between(spot, @tent).sum(passed => match passed.terrain() {
      :bush | :tent => 1
      :tree => 2
      :wall => 8
      :grass | :leaves | :pond => 0
    })

  if left <= 0 { return }
  @reached[(maker, beat)] = (kind, spot)
  if @mood is :fled(_) { return }
  runs_on_from = match @reached.get((maker, beat - 1)) {
    some((last, there)) if there != spot => some(last)
    else => none
  }

  @this_beat.push(Heard {
    beat,
    kind,
    heft: min(heft, if left >= 5 { 3 } else if left >= 3 { 2 } else { 1 }),
    bearing: ground.bearing(@tent, spot),
    maker,
    runs_on_from,
  })
}

fn Listener.merge(edit self, heard: Heard) {
  // An animal that's still imagined is recent enough, so only the direction has to agree.
  suits = @imagined.find_where(
    animal => animal.all(other => angle_between(other.bearing, heard.bearing) <= 45)
  )
  if suits is some(index) { @imagined[index].push(heard) } else { @imagined.push([heard]) }
}

// Ends a beat, and returns what players are told of the camper's guesses.
pub fn Listener.think(edit self, beat: Int) -> List<Notice> {
  while @this_beat.find_min_by(heard => heard.bearing) is some(lowest) {
    @merge(@this_beat.remove(lowest))
  }

  if @mood is :searching(_, until) | :hiding(until) | :fled(until) and beat >= until {
    @mood = :listening
  }

  var news = List<Notice>()
  for sounds in replace(edit @imagined, []) {
    if sounds.any(heard => heard.beat > beat - 2) and beat < sounds[0].beat + 7 {
      @imagined.push(sounds)
      continue
    }

    var animal = Judged {
      sounds,
      voice: max(heaviest(sounds, :voice), heaviest(sounds, :chewing)),
      tread: max(heaviest(sounds, :step), heaviest(sounds, :rustle)),
      strides: max(strides(sounds, 1), strides(sounds, -1)),
    }

    animal.is_capped = @has_cap and animal.size() > 7 and sounds_like_one(animal.sounds)
    animal.is_old = @has_met(animal)
    animal.deed = @react(beat, animal.size(), animal.bearing(), animal.is_old)
    if animal.news(@person) is some(told) { news.push(told) }
    @judged.push(animal)
  }

  news
}

fn Listener.scares(self) -> List<Judged> { @judged.filter(animal => animal.deed is :hide | :flee) }

fn Listener.has_met(self, animal: Judged) -> Bool {
  if @mood is :fled(_) or animal.size() < nerve(@person).1 { return false }
  as_large = @scares().filter(scare => scare.size() >= animal.size())
  as_large.any(scare => angle_between(scare.bearing(), animal.bearing()) <= 45)
}

fn Listener.react(edit self, beat: Int, size: Int, bearing: Bearing, is_old: Bool) -> Deed {
  (searches_at, hides_at, flees_at) = nerve(@person)
  if @mood is :fled(_) { return :nothing }
  if size >= hides_at and not is_old {
    is_flight = size >= flees_at and @fled_from.all(earlier => size > earlier)
    if is_flight { @fled_from.push(size) }
    @mood = if is_flight { :fled(beat + 40) } else { :hiding(beat + 15) }
    return if is_flight { :flee } else { :hide }
  }

  if @mood is not :listening { return :nothing }
  if size < searches_at { return :shrug }
  @mood = :searching(bearing, beat + 8)
  :search
}

fn heaviest(sounds: [Heard], kind: Kind) -> Int {
  sounds.filter(heard => heard.kind == kind).map(heard => heard.heft).max() else 0
}

// Keeps just the rustles that end one more stride, until none is left. `way` is 1 for clockwise.
fn strides(sounds: [Heard], way: Int) -> Int {
  var ends = sounds.filter(heard => heard.kind is :rustle), count = 0
  loop {
    ends = ends.filter(
      to => ends.any(
        from => to.beat == from.beat + 1
          and 8 <= (way * (to.bearing - from.bearing)).floor_mod(360) <= 45
      )
    )
    if ends.is_empty() { return count }
    count += 1
  }
}

fn sounds_like_one(sounds: [Heard]) -> Bool {
  for index in 1..sounds.size {
    (last, next) = (sounds[index - 1], sounds[index])
    has_jumped = next.bearing != last.bearing and next.runs_on_from != last.kind
    if next.beat - last.beat < if has_jumped { 2 } else { 1 } { return false }
  }

  true
}

fn Judged.size(self) -> Int {
  if @is_capped { 7 } else { @voice + @tread + 2 * @strides }
}

fn Judged.bearing(self) -> Bearing { @sounds[@sounds.size - 1].bearing }

fn Judged.makers(self) -> List<Text> { Set.of(@sounds.map(heard => heard.maker)).keys() }

// What one is called, what several are, and what a camper says of it.
table creature(size: Int) -> (Str, Str, Str) {
  1     => ("a mouse", "mice", "Only a mouse.")
  2     => ("a hedgehog", "hedgehogs", "Sounds like a hedgehog.")
  3     => ("a raccoon", "raccoons", "Is that a raccoon?")
  4..=5 => ("a badger", "badgers", "That's a badger, at least.")
  6..=7 => ("a wild boar", "wild boar", "Nobody said there were wild boar here.")
  8..=9 => ("a bear", "bears", "Surely that was a bear.")
  else  => ("something enormous", "enormous things", "That is too big to be a bear.")
}

// How the news puts it, and how the log does.
table wording(deed: Deed) -> (Str, Str) {
  :shrug   => ("rolls over.", ", and rolled over")
  :search  => ("gropes for the flashlight! Curl up or get clear.", ", and brought a flashlight")
  :hide    => ("hides in the sleeping bag!", ", and hid")
  :flee    => ("bolts for the car!", ", and fled")
  :nothing => ("has other worries.", "")
}

fn listed(items: [Text]) -> Text {
  var text = ""
  for index, item in items {
    text.add(if index == 0 { "" } else if index == items.size - 1 { " and " } else { ", " })
    text.add(item)
  }

  if text.is_empty() { "nothing" } else { text }
}

pub fn named(names: [Text]) -> Text {
  listed(if names.size > 5 { names[..4] + ["{names.size - 4} others"] } else { names })
}

fn compass(bearing: Int) -> Text {
  points = "north northeast east southeast south southwest west northwest".words().list()
  points[(2 * bearing + 45) / 90 % 8]
}

fn Judged.description(self) -> Text {
  phrases: List<Text> = [
    ["", "pattering", "heavy steps"][heaviest(@sounds, :step)],
    ["", "a light rustle", "a loud rustle", "a great crashing"][heaviest(@sounds, :rustle)],
    ["", "snuffling", "a throaty grunt", "a deep growl"][heaviest(@sounds, :voice)],
    ["", "chewing"][heaviest(@sounds, :chewing)],
    if @strides == 0 { "" } else { @strides.with_noun("long stride", "long strides") },
  ]

  "{listed(phrases.filter(phrase => not phrase.is_empty()))} to the {compass(@bearing())}"
}

fn Judged.news(self, person: Person) -> Notice? {
  if @deed is :nothing and not @is_old { return none }
  extra = if @strides == 0 { "" } else { " + strides {2 * @strides}" }
  var sum = "size {@size()}: voice {@voice} + tread {@tread}{extra}"
  if @is_capped { sum.add(", but it sounds like one hedgehog") }
  remark = if @is_old { "Not that again." } else { creature(@size()).2 }
  response = "\"{remark}\" {person.title} {wording(@deed).0}"
  Notice {
    audience: if @deed is :shrug | :nothing { :only(@makers()) } else { :everyone },
    text: "* {person.title} hears {@description()}. [{sum}]\n  {response}",
  }
}

fn Judged.log_line(self) -> Text {
  minutes = (23 * 60 + @sounds[0].beat) % (24 * 60)
  taken_for = "{creature(@size()).0}{if @is_old { " again" } else { "" }}"
  "  {(minutes / 60).zero_pad(2)}:{(minutes % 60).zero_pad(2)} {@description()}.\n"
    + "        Took it for {taken_for}{wording(@deed).1}. It was {named(@makers())}.\n"
}

pub fn shares(eaters: [Text]) -> Text {
  ranked = Set.of(eaters).keys().sorted_by(name => -eaters.count(eater => eater == name))
  counts = ranked.map(name => "{name} {eaters.count(eater => eater == name)}")
  if eaters.is_empty() { "" } else { " ({counts.join(", ")})" }
}

// A name and what it's owed for, for each snack and each part in a scare tonight.
pub fn Listener.earnings(self) -> List<(Text, Feat)> {
  @eaters.map(name => (name, Feat.snack)) + @scares().flat_map(
    scare => scare.makers()
      .map(name => (name, if scare.deed is :hide { Feat.hiding } else { :flight }))
  )
}

// What `look` says of this camper's nerve.
pub fn Listener.nerve_line(self) -> Text {
  (_, hides_at, flees_at) = nerve(@person)
  "Hides at size {hides_at}, flees at {@fled_from.map(size => size + 1).max() else flees_at}.\n"
}

// The line that `look` has for this camper's scares, if there were any.
pub fn Listener.wise_line(self) -> Text? {
  scares = @scares().map(scare => "size {scare.size()} at bearing {scare.bearing()}")
  if scares.is_empty() { none } else { "      Wise to: {scares.join(", ")}." }
}

// This camper's part of the morning log, which in brief spells out only the three largest animals.
pub fn Listener.log(self, is_brief: Bool) -> Text {
  census = [10, 8, 6, 4, 3, 2, 1].filter_map(size => {
    (one, several, _) = creature(size)
    count = @judged.count(animal => creature(animal.size()).0 == one)
    if count == 0 { none } else if count == 1 { some("{one}") } else { some("{count} {several}") }
  })

  largest = @judged.sorted_by(animal => (-animal.size(), animal.sounds[0].beat))
  shown = if is_brief { largest.first_items(3) } else { @judged[..] }
  "{@person.title} is missing {@eaters.size} of 20 {@person.snacks}{shares(@eaters)}.\n"
    + "  Heard {listed(census)}.\n"
    + shown.sorted_by(animal => animal.sounds[0].beat).map(animal => animal.log_line()).join("")
}
