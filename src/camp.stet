// The game itself. Players give their hedgehogs plans, and at each beat every hedgehog takes one
// action, and then every camper reacts. This file has the state and the outline of a beat, which
// starts at `tick`. The parts have the details.
import ./camper { Camper, Mood, Person }
import ./event { Event, Snag }
import ./flashlight
import ./ground { Heading, Pitch, Spot }
import ./guess
import ./history { History }
import ./mind
import ./morning { Entry, Report }
import ./plan { Action, Goal }
import ./score { Scores }
import ./sound { Sound, Source }
import ./stay
import ./truth { Fact, PastNight }

part camp/orders, camp/actions, camp/reactions, camp/dawn_and_dusk
part camp/bear_proof, camp/cap_proof

pub data Hedgehog {
  spot: Spot = ground.burrow,
  plan: List<Action> = [],
  part: List<Action> = [],  // what it will do at the next cue
  wears_bucket: Bool = false,
  is_curled: Bool = false,
  is_asleep: Bool = false,
}

pub type Camp {
  pub readonly night: Size = 1,
  pub readonly phase: Phase = :night,
  pub readonly beat: Size = 0,                          // since dusk
  pub readonly hedgehogs: Map<Text, Hedgehog> = Map(),  // in the order in which they came
  pub readonly campers: List<Camper>,                   // in the order of Person.all
  pub readonly buckets: List<Spot> = ground.buckets,    // those that nobody is wearing
  pub readonly last_report: Frozen<Report>? = none,
  pub readonly scores: Frozen<Scores> = Frozen.of(Scores.new()),  // for this stay
  entries: List<Frozen<Entry>> = [],  // for the next report
  history: History = History.new(),  // of tonight's noises
  has_scurry: ProofOnly<Bool> = proof_only(false),  // whether anyone has scurried since dusk
  earlier: ProofOnly<List<PastNight>> = proof_only([]),  // the nights of this stay before this one
}
  // Each person has one place in the list, and one of the four pitches.
  claim @campers.size == 4 and every index, listener in @campers { Int(listener.person) == index }
  claim every listener in @campers { ground.pitches.has(listener.pitch) }
  // What a camper has guessed at, or is still imagining, is just what reached the tent, once each.
  claim every listener in @campers {
    every heard: Sound {
      truth.times_logged(@entries, listener.person, heard) + listener.mind.times_in_mind(heard)
        == truth.times_arrived(@history.facts, listener.person, listener.pitch.tent, heard)
    }
  }
  // A camper remembers just the scares that are in tonight's log, which only has what reached the
  // tent.
  claim every listener in @campers {
    listener.scares == camper.lessons(truth.verdicts_of(@entries, listener.person))
  }
  // The log blames the right hedgehogs.
  claim every entry in @entries { truth.names_its_makers(entry.value, @history.facts) }
  // A name has been paid once for each of its snacks and scares of this stay, and for nothing else.
  claim every name: Text {
    truth.is_earned(@scores.of(name), name, @earlier, @campers, @entries)
  }
  // "This stay" is just the nights since the last multiple of four.
  claim @night >= 1 and @earlier.size == (@night - 1) % 4
  claim every index, past in @earlier { past.number == @night - @earlier.size + index }
  // Nothing is from the future, so each beat begins with every hedgehog's turn still to come.
  claim @history.beat <= @beat
  claim every listener in @campers { listener.mind.is_up_to(@beat) }
  // The next noise is new to every camper, so none is heard twice.
  claim every listener in @campers { listener.mind.next_id <= @history.next_id }
  // Until somebody scurries, nobody can take a stride alone. This is for cap_proof.stet.
  claim @has_scurry or nobody_strides_alone(@history, @hedgehogs)

pub fn Camp.new() -> Camp { Camp { campers: pitch_tents(1) } }

pub fn Camp.join(edit self, name: Str) { @hedgehogs[name] = Hedgehog {} }

pub fn Camp.leave(edit self, name: Str) {
  _ = @drop_bucket(name)
  @hedgehogs.retain((other, _) => other != name)
}

pub fn Camp.hedgehog(self, name: Str) -> edit Hedgehog {
  @hedgehogs.get(name) else panic("only a player who has joined can act")
}

// Plays one beat.
pub fn Camp.tick(edit self) -> List<Event> {
  var events = List<Event>()
  @beat += 1
  match @phase {
    :night => {
      @history.begin_beat(@beat)
      @play_beat(edit events)
      if @is_night_over() { @end_night(edit events) }
    }
    :morning(until) => if @beat >= until { @begin_night(edit events) }
  }

  events
}

// All the hedgehogs act before any camper thinks, so a camper has the whole beat's sounds at once.
fn Camp.play_beat(edit self, edit events: List<Event>) {
  proved require every name: Text { @has_turn(name) }

  names = @hedgehogs.keys()
  for done, name in names {
    invariant every later in done..names.size { @has_turn(names[later]) }

    @follow_plan(name, edit events)
  }

  for index in 0..@campers.size {
    @let_camper_think(index, edit events)
    @shine_flashlight(index, edit events)
  }
}
