// The second half of a beat, in which each camper acts on what has reached the tent.
part of camp

// Has a camper guess at each animal that's over. Every guess is logged, and every scare is paid
// for.
fn Camp.let_camper_think(edit self, index: Size, edit events: List<Event>) {
  // `end_night` needs these, to show that no sound is left out of the log.
  claim every animal in @campers[index].mind.animals { @beat - animal.last().beat < mind.max_gap }
  claim @campers[index].mind.fresh.is_empty()

  person = @campers[index].person
  if @campers[index].settle(@beat) is some(ended) { events.push(:settled(person, ended)) }
  verdicts = @campers[index].think(@beat)
  for done, verdict in verdicts {
    // The log gains just this camper's verdicts, so the sounds that left the mind are all in it.
    invariant every someone: Person {
      every heard: Sound {
        truth.times_logged(@entries, someone, heard)
          == truth.times_logged(old @entries, someone, heard)
            + if someone == person {
              verdicts[..done].sum(told => told.animal.sounds.count(other => other == heard))
            } else {
              0
            }
      }
    }

    invariant every someone: Person {
      truth.verdicts_of(@entries, someone)
        == truth.verdicts_of(old @entries, someone)
          + if someone == person { verdicts[..done] } else { [] }
    }

    makers = @history.makers_of(verdict.animal)
    if verdict.reaction.is_scare() {
      @scores.edit_value(scores => scores.add_scare(verdict.reaction, makers))
    }

    @entries.push(Frozen.of(Entry { person, verdict, makers }))
    events.push(:guessed(person, verdict, makers))
  }
}

// A hedgehog who is seen is shooed back to the burrow, and leaves any bucket behind.
fn Camp.shine_flashlight(edit self, index: Size, edit events: List<Event>) {
  :searching(toward, until) = @campers[index].mood else return
  (person, tent) = (@campers[index].person, @campers[index].pitch.tent)
  if until - @beat > flashlight.beam_time { return }
  if until - @beat == flashlight.beam_time { events.push(:lit_up(person, toward)) }
  for name in @hedgehogs.keys() {
    if flashlight.reveals(tent, toward, @hedgehog(name).spot, @hedgehog(name).is_curled) {
      _ = @drop_bucket(name)
      @hedgehog(name) = Hedgehog { is_asleep: @hedgehog(name).is_asleep }
      events.push(:spotted(name, person))
    }
  }
}
