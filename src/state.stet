// What all connections share. Each player has an outbox, and only that player's own task writes to
// the socket, so a slow client delays nobody else.
import shared_state { SharedState, Table, Tx, Visitor }
import tasks
import ./camp { Camp, Order }
import ./event { Event }
import ./narrate

const max_outbox_size = 64 << 10  // A client that falls further behind than this is disconnected.
const output_added = tasks.Notify.new()

pub shared port Shared = SharedState<State>

// What a player has yet to be sent. If `is_last` is set, the connection ends after that.
pub data Outbox { text: Text = "", is_last: Bool = false }

// The camp is Frozen so that a change to the outboxes alone doesn't copy it.
pub type State {
  pub readonly game: Frozen<Camp> = Frozen.of(Camp.new()),
  outboxes: Table<Text, Outbox> = Table(),
}

fn State.visit_tables(edit self, edit visitor: Visitor) { @outboxes.visit(edit visitor) }

pub fn new() -> SharedState<State> { shared_state.new(State {}, State.visit_tables) }

// Returns false if the name is taken.
pub fn State.join(edit self, edit tx: Tx, name: Str) -> Bool {
  if @outboxes.has(name) { return false }
  @tell_everyone(edit tx, "{name} trundles out of the burrow.")
  @outboxes.put(name, Outbox {})
  @game.edit_value(game => game.join(name))
  true
}

pub fn State.leave(edit self, edit tx: Tx, name: Str) {
  @outboxes.remove(name)
  @game.edit_value(game => game.leave(name))
  @tell_everyone(edit tx, "{name} wanders off into the night.")
}

pub fn State.say(edit self, edit tx: Tx, name: Str, message: Str) {
  @tell_everyone(edit tx, "<{name}> {message}")
}

pub fn State.obey(edit self, edit tx: Tx, name: Str, order: Order) {
  @announce(edit tx, @game.edit_value(game => game.obey(name, order)))
}

// Time stands still while nobody is playing.
pub fn State.tick(edit self, edit tx: Tx) {
  if not @outboxes.is_empty() { @announce(edit tx, @game.edit_value(game => game.tick())) }
}

fn State.announce(edit self, edit tx: Tx, events: [Event]) {
  for event in events {
    notice = narrate.notice(event) else continue
    match notice.audience {
      :everyone => @tell_everyone(edit tx, notice.text)
      :only(names) => for name in names { @tell(edit tx, name, notice.text) }
    }
  }
}

// What wakes a player's task when there's something in the outbox.
pub fn doorbell(name: Str) -> tasks.Notify { output_added.derive_from_text(name) }

pub fn State.has_output(self, name: Str) -> Bool { @outboxes.at(name).text != "" }

pub fn State.take_outbox(edit self, name: Str) -> Outbox {
  replace(edit @outboxes.at_to_edit(name), Outbox {})
}

fn State.tell(edit self, edit tx: Tx, name: Str, line: Str) {
  edit outbox = @outboxes.get_to_edit(name) else return  // A noise can outlast its maker's visit.
  if outbox.is_last { return }
  outbox.is_last = outbox.text.size + line.size > max_outbox_size
  outbox.text.add(if outbox.is_last { "You fell too far behind. Goodbye.\n" } else { "{line}\n" })
  tx.wake_all(doorbell(name))
}

fn State.tell_everyone(edit self, edit tx: Tx, line: Str) {
  for name in @outboxes.keys() { @tell(edit tx, name, line) }
}
