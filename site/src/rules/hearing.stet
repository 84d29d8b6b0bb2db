// What each whale hears, and what it does about it.
import ./arrivals { Arrival, Call, arrivals_at, is_within_strength, mix, sum_at }
import ./choir { Choir, Limits }
import ./ear { HeardNote, height_per_loudness }
import ./request { Flaw, Request }
import ./sea { Cliff, Point }
import ./song { beat_ticks }

// A sleeper wakes if the sound is ever louder than its limit.
pub type Role = waiting(Request) | asleep(limit: Int)
pub data Whale { name: Text, at: Point, role: Role }

pub data Scene { call: Call, cliff: Cliff? = none, whales: List<Whale> }

pub type Reaction = answers | keeps_waiting(Flaw) | sleeps | wakes

pub fn Reaction.is_wanted(self) -> Bool { self is :answers | :sleeps }

// The loudness at which a whale starts to take notice.
pub fn Role.threshold(self) -> Int {
  claim if self is :asleep(limit) { result == limit }

  match self {
    :waiting(request) => request.loudness
    :asleep(limit) => limit
  }
}

// The loudness of four buoys and their echoes, if they were all in step and hadn't faded.
pub const loudest = 720

// The page plays, draws and judges these same samples. Only this file can make or change one.
pub type Hearing {
  pub readonly whale: Whale,
  pub readonly arrivals: List<Arrival>,
  pub readonly samples: List<Int>,
  pub readonly notes: List<HeardNote>,
  pub readonly peak: Int,
}
  claim every tick in 0..@samples.size { @samples[tick] == sum_at(@arrivals, tick) }
  claim every arrival in @arrivals { arrival.start() + song.note_ticks <= @samples.size }
  claim @notes == ear.notes_in(@samples)
  // An ear measures only whole beats, so any samples past those would be played but not judged.
  claim @samples.size % beat_ticks == 0
  claim @peak == ear.peak(@samples)
  claim every sample in @samples { sample.abs() <= @peak * height_per_loudness }
  claim every sample in @samples { sample.abs() <= loudest * height_per_loudness }
  // No note runs over into the next beat, where an ear would count it again.
  claim every arrival in @arrivals { arrival.lag + song.note_ticks <= beat_ticks }

// A call has room for the longest rest that a buoy may take.
pub fn Scene.beats(self, limits: Limits) -> Size { @call.size + limits.rests }

pub fn Scene.hearing(self, whale: Whale, choir: Choir) -> Hearing {
  claim result.whale == whale
  claim result.arrivals == arrivals_at(whale.at, choir.buoys, @call, @cliff)

  arrivals = arrivals_at(whale.at, choir.buoys, @call, @cliff)
  samples = mix(arrivals, @beats(choir.limits) * beat_ticks)
  prove every tick in 0..samples.size { samples[tick].abs() <= loudest * height_per_loudness } by {
    is_within_strength(arrivals, tick, samples.size)
  }

  (notes, peak) = (ear.notes_in(samples), ear.peak(samples))
  Hearing { whale, arrivals, samples, notes, peak }
}

pub fn Scene.hearings(self, choir: Choir) -> List<Hearing> {
  // No whale is left out, and each hears what arrives at its own spot.
  claim result.size == @whales.size
  claim every i, whale in @whales {
    result[i].whale == whale
      and result[i].arrivals == arrivals_at(whale.at, choir.buoys, @call, @cliff)
  }

  @whales.map(whale => @hearing(whale, choir))
}

pub fn Hearing.reaction(self) -> Reaction {
  claim (result == :answers)
    == (@whale.role is :waiting(request) and request.flaw(ear.notes_in(@samples)) is none)

  // A sleeper either sleeps on or wakes, by its limit alone, and no other whale does either. So
  // nobody sleeps through a sound that's over their limit, even for one tick.
  claim (result == :sleeps) == (@whale.role is :asleep(limit) and stays_within(@samples, limit))
  claim (result == :wakes) == (@whale.role is :asleep(limit) and not stays_within(@samples, limit))

  match @whale.role {
    :waiting(request) => if request.flaw(@notes) is some(flaw) {
      :keeps_waiting(flaw)
    } else {
      :answers
    }
    :asleep(limit) => if @peak > limit { :wakes } else { :sleeps }
  }
}

spec fn stays_within(samples: [Int], limit: Int) -> Bool {
  limit >= 0 and every sample in samples { sample.abs() <= limit * height_per_loudness }
}

// The loudness that the page shows for a whale, beside its threshold.
pub fn Hearing.figure(self) -> Int {
  match @whale.role {
    :waiting(request) => request.faintest(@notes)
    :asleep(_) => @peak
  }
}

pub fn Hearing.samples_in(self, beat: Int) -> [Int] {
  @samples[beat * beat_ticks..(beat + 1) * beat_ticks]
}

// How loud the notes are that some buoy sings in this beat, even if they've canceled to nothing.
pub fn Hearing.notes_sung_in(self, beat: Int) -> List<HeardNote> {
  @notes.filter(
    it => it.beat == beat and @arrivals.any(sung => sung.beat == beat and sung.note == it.note)
  )
}

// A waiting whale judges each note by itself, so their sum could cross its line though none counts.
pub fn Hearing.tells_notes_apart_in(self, beat: Int) -> Bool {
  @whale.role is :waiting(_) and @notes_sung_in(beat).size > 1
}

pub fn is_solved(hearings: [Hearing]) -> Bool {
  // It's solved exactly when every waiting whale answers, and nobody wakes.
  claim result == every heard in hearings {
    if heard.whale.role is :waiting(_) {
      heard.reaction() == :answers
    } else {
      heard.reaction() != :wakes
    }
  }

  // No puzzle is won by a call that's too loud for any sleeper.
  claim every heard in hearings {
    if result and heard.whale.role is :asleep(limit) { stays_within(heard.samples, limit) }
  }

  hearings.all(hearing => hearing.reaction().is_wanted())
}
