// What all connections share. Each player has an outbox, and only that player's own task writes to
// the socket, so a slow client delays nobody else.
import shared_state { Queue, SharedState, Table, Tx, Visitor }
import tasks
import ./camp { Camp, Order }
import ./chat
import ./event { Event }
import ./narrate

pub const max_players = 200

// Chatter is whatever another player brings about between two beats. An outbox has room for the
// longest message from everyone at once, in whole KiB. A player who is further behind misses some.
const room_for_chatter = (max_players * chat.max_laid_out_size).round_up(1 << 10)

// The game's own news has this much more, so that other players can't drown it out. It's enough for
// a crowd's morning log, which can take about 8 KiB, and for about a hundred guesses besides.
const kept_for_news = 32 << 10
const room_for_news = room_for_chatter + kept_for_news

const output_added = tasks.Notify.new()

pub shared port Shared = SharedState<State>

// What brought a line about.
type Cause = beat | player(Str)

// What a player has yet to be sent. `has_gap` is set if a line didn't fit.
type Outbox { lines: Queue<Text> = Queue(), size: Size = 0, has_gap: Bool = false }

fn Outbox.visit_tables(edit self, edit visitor: Visitor) { @lines.visit(edit visitor) }

// The camp is Frozen so that a change to the outboxes alone doesn't copy it.
pub type State {
  pub readonly game: Frozen<Camp> = Frozen.of(Camp.new()),
  outboxes: Table<Text, Outbox> = Table(),
}
  // Only joining and leaving change which names are taken.
  claim every method except [join, leave] {
    every name: Text { @is_taken(name) == (old self).is_taken(name) }
  }

spec fn State.is_taken(self, name: Str) -> Bool { @outboxes.has(name) }

fn State.visit_tables(edit self, edit visitor: Visitor) {
  @outboxes.visit_with_rows(edit visitor, Outbox.visit_tables)
}

pub fn new() -> SharedState<State> { shared_state.new(State {}, State.visit_tables) }

// Returns false if the name is taken.
pub fn State.join(edit self, edit tx: Tx, name: Str) -> Bool {
  // A name is granted just when it's free. It's then taken, and no other changes hands.
  claim result == not (old self).is_taken(name)
  claim every other: Text {
    @is_taken(other) == (other == name or (old self).is_taken(other))
  }

  if @outboxes.has(name) { return false }
  @tell_everyone(edit tx, "{name} trundles out of the burrow.", :player(name))
  @outboxes.put(name, Outbox {})
  @game.edit_value(game => game.join(name))
  true
}

pub fn State.leave(edit self, edit tx: Tx, name: Str) {
  // This frees one name, and no other.
  claim every other: Text {
    @is_taken(other) == (other != name and (old self).is_taken(other))
  }

  @outboxes.remove(name)
  @game.edit_value(game => game.leave(name))
  @tell_everyone(edit tx, "{name} wanders off into the night.", :player(name))
}

// A message's lines are queued as one, so that a player gets all of them together, or none.
pub fn State.say(edit self, edit tx: Tx, name: Str, message: Str) {
  @tell_everyone(edit tx, chat.lines(name, message).join("\n"), :player(name))
}

pub fn State.obey(edit self, edit tx: Tx, name: Str, order: Order) {
  @announce(edit tx, @game.edit_value(game => game.obey(name, order)), :player(name))
}

// Time stands still while nobody is playing.
pub fn State.tick(edit self, edit tx: Tx) {
  if not @outboxes.is_empty() {
    @announce(edit tx, @game.edit_value(game => game.tick()), :beat)
  }
}

fn State.announce(edit self, edit tx: Tx, events: [Event], cause: Cause) {
  for event in events {
    notice = narrate.notice(event) else continue
    match notice.audience {
      :everyone => @tell_everyone(edit tx, notice.text, cause)
      :only(names) => for name in names { @tell(edit tx, name, notice.text, cause) }
    }
  }
}

// What wakes a player's task when there's something in the outbox.
pub fn doorbell(name: Str) -> tasks.Notify { output_added.derive_from_text(name) }

pub fn State.has_output(self, name: Str) -> Bool { not @outboxes.at(name).lines.is_empty() }

pub fn State.take_outbox(edit self, name: Str) -> Text {
  outbox = replace(edit @outboxes.at_to_edit(name), Outbox {})
  var text = ""
  outbox.lines.each(line => text.add("{line}\n"))
  if outbox.has_gap { text.add("(You missed some of the commotion.)\n") }
  text
}

fn State.tell(edit self, edit tx: Tx, name: Str, line: Str, cause: Cause) {
  outbox = @outboxes.get(name) else return  // A noise can outlast its maker's visit.
  room = if cause is :player(other) and other != name { room_for_chatter } else { room_for_news }
  if outbox.size + line.size < room {
    edit growing = @outboxes.at_to_edit(name)
    growing.lines.push_back(line)
    growing.size += line.size + 1
    tx.wake_all(doorbell(name))
  } else if not outbox.has_gap {
    @outboxes.at_to_edit(name).has_gap = true
  }
}

fn State.tell_everyone(edit self, edit tx: Tx, line: Str, cause: Cause) {
  for name in @outboxes.keys() { @tell(edit tx, name, line, cause) }
}
