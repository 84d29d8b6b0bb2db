// The tune that a whale is waiting for, and when it answers.
import ./ear { HeardNote }
import ./song { Note }

// A whale notices a note only if it's at least as loud as `loudness`.
pub data Request { tune: List<Note>, loudness: Int }

pub type Flaw = too_faint | overlapping | too_many | out_of_order

pub fn Request.noticed(self, heard: [HeardNote]) -> List<HeardNote> {
  heard.filter(it => it.loudness >= @loudness)
}

// The loudness of the tune's faintest note. One that's wanted twice counts by its second loudest.
pub fn Request.faintest(self, heard: [HeardNote]) -> Int {
  loudnesses = @tune.map(note => {
    loudest_first = heard.filter(it => it.note == note).sorted_by(it => -it.loudness)
    loudest_first.get(@tune.count(it => it == note) - 1)?.loudness else 0
  })

  loudnesses.min() else 0
}

// Why the whale doesn't answer, or none if it does.
pub fn Request.flaw(self, heard: [HeardNote]) -> Flaw? {
  // It answers exactly when the notes that are loud enough are its tune, one after another.
  spec loud = heard.filter(it => it.loudness >= @loudness)
  claim (result is none)
    == (loud.size == @tune.size
      and every i in 0..loud.size { loud[i].note == @tune[i] }
      and every i in 1..loud.size { loud[i - 1].beat < loud[i].beat })

  // It never answers if one of its notes was missing or faint, however loud the others were.
  claim every note in @tune {
    result is not none or any it in heard { it.note == note and it.loudness >= @loudness }
  }

  noticed = @noticed(heard)
  notes = noticed.map(it => it.note)
  is_one_at_a_time = are_in_turn(noticed)
  if notes == @tune and is_one_at_a_time { return none }
  if @tune.any(note => notes.count(it => it == note) < @tune.count(it => it == note)) {
    return :too_faint
  }

  if not is_one_at_a_time { return :overlapping }
  if notes.size > @tune.size { :too_many } else { :out_of_order }
}

fn are_in_turn(notes: [HeardNote]) -> Bool {
  for i in 1..notes.size {
    if notes[i - 1].beat >= notes[i].beat { return false }
  }

  true
}
