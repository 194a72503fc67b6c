// Dawn and dusk, and what carries over from one night to the next.
part of camp

pub const night_length = 360  // in beats, each of which is a minute to the campers
const morning_length = 20

pub type Phase = night | morning(until: Int)

fn Camp.is_night_over(self) -> Bool {
  @beat >= night_length
    or @campers.all(owner => owner.snacks_left() == 0)
    or (not @hedgehogs.is_empty() and @hedgehogs.all((_, hedgehog) => hedgehog.is_asleep))
}

fn Camp.end_night(edit self, edit events: List<Event>) {
  // The report has every sound that reached each camper, once, and no other.
  claim @last_report is some(report) and every listener in @campers {
    every heard: Sound {
      truth.times_logged(report.entries, listener.person, heard)
        == truth.times_arrived(old @history.facts, listener.person, listener.pitch.tent, heard)
    }
  }

  claim @last_report is some(report) and report.entries == @entries

  // It puts each camper's lost snacks down to that camper.
  claim @last_report is some(report)
    and every owner in old @campers { report.eaten_by.get(Int(owner.person)) == owner.eaten_by }

  // It's the report that players are given, with the scores as the night has left them.
  claim events.last() is some(:dawn(report, scores))
    and @last_report == report
    and scores == @scores

  // A last silence lets the campers make up their minds about whatever they were still hearing.
  @beat += mind.max_gap
  for index in 0..@campers.size {
    invariant every listener in @campers { listener.mind.is_up_to(old @beat) }
    invariant every done in 0..index {
      @campers[done].mind.animals.is_empty() and @campers[done].mind.fresh.is_empty()
    }

    @let_camper_think(index, edit events)
  }

  for name in @hedgehogs.keys() { @hedgehog(name) = Hedgehog {} }
  @buckets = ground.buckets
  @phase = :morning(@beat + morning_length)
  report = Frozen.of(Report {
    night: @night,
    entries: @entries,
    eaten_by: @campers.map(owner => owner.eaten_by),
  })

  @last_report = report
  events.push(:dawn(report, @scores))
}

fn Camp.begin_night(edit self, edit events: List<Event>) {
  // Nerve lasts for a stay, and no longer.
  claim every index, guest in @campers {
    guest.flees_at
      == if (old @night) % 4 == 0 {
        guest.person.flees_from.min_size
      } else {
        (old @campers)[index].flees_at
      }
  }

  night = @night + 1
  is_new_stay = stay.ends_after(@night)
  self = Camp {
    night,
    hedgehogs: @hedgehogs,
    campers: if is_new_stay {
      pitch_tents(night)
    } else {
      @campers.map(guest => guest.moved_to(pitch_of(guest.person, night)))
    },
    last_report: @last_report,
    scores: if is_new_stay { Frozen.of(Scores.new()) } else { @scores },
    earlier: proof_only(
      if is_new_stay {
        []
      } else {
        @earlier + [PastNight { number: @night, campers: @campers, entries: @entries }]
      }
    ),
  }

  events.push(:dusk(night))
}

fn pitch_tents(night: Size) -> List<Camper> {
  Person.all.map(person => Camper.new(person, pitch_of(person, night)))
}

// The campers move on by one pitch each night, so that each needs a new approach.
pub fn pitch_of(person: Person, night: Size) -> Pitch {
  ground.pitches[(Int(person) + night - 1).floor_mod(4)]
}
