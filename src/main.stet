// Surely That Was a Bear: a campground at night, where everyone who connects is a hedgehog.

import cli
import net
import shared_state
import tasks
import server/listener
import ./state { Shared }
import ./talk

// Nothing but a player's own connection frees a name.
claim never uses state.State.leave except [talk.handle_connection]

type BeatLength = Duration where 10ms <= it <= 1m

data Options is cli.Cli {
  listen: net.Address,    // where players connect
  beat: BeatLength = 1s,  // how long each action takes
}

fn main() {
  Options { listen: address, beat } = cli.read<Options>("bear")
  with Shared = state.new() {
    has_listened = listener.serve(
      address.host,
      address.port,
      talk.options,
      port => Console.line("listening on {address.line_with_port(port)}"),
      connection => talk.handle_connection(edit connection),
      talk.send_goodbye,
      background: () => keep_time(beat),
    )
    if not has_listened { tasks.quit(1) }
  }
}

// A busy machine makes the beats late, and never bunches them up.
fn keep_time(beat: Duration) {
  while tasks.sleep(beat) is :woke {
    shared_state.change(Shared, (world, tx) => world.tick(edit tx))
  }
}
