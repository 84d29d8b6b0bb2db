// Says what's wrong with a call, by whale and by note.
import ./ear
import ./hearing { Hearing }
import ./request { Flaw, Request }
import ./song { Note, beat_ticks }

pub fn in_words(hearings: [Hearing]) -> Text { hearings.flat_map(sentences).join(" ") }

fn sentences(heard: Hearing) -> List<Text> {
  match (heard.whale.role, heard.reaction()) {
    (:waiting(request), :keeps_waiting(flaw)) => why_no_answer(heard, request, flaw)
    (:asleep(limit), :wakes) => ["{heard.whale.name} wakes at the {named(waking(heard, limit))}."]
    else => []
  }
}

// The notes that are heard in the beats that are too loud.
fn waking(heard: Hearing, limit: Int) -> List<Note> {
  beats = List.filled_by(heard.samples.size / beat_ticks, beat => Int(beat))
  too_loud = beats.filter(beat => ear.peak(heard.samples_in(beat)) > limit)
  sung = too_loud.flat_map(beat => heard.notes_sung_in(beat))
  Note.all.filter(note => sung.any(it => it.note == note and it.loudness > 0))
}

fn why_no_answer(heard: Hearing, request: Request, flaw: Flaw) -> List<Text> {
  name = heard.whale.name
  noticed = request.noticed(heard.notes)
  notes = noticed.map(it => it.note)
  match flaw {
    :too_faint => {
      short = Note.all.filter(note => times(note, notes) < times(note, request.tune))
      (faint, once) = (short.filter(it => not notes.has(it)), short.filter(it => notes.has(it)))
      var said = List<Text>()
      if not faint.is_empty() {
        said.push("{name}'s {named(faint)} {if faint.size == 1 { "is" } else { "are" }} too faint.")
      }

      if not once.is_empty() {
        said.push("{name} has to hear the {named(once)} a second time.")
      }

      said
    }
    :overlapping => {
      chord = noticed.first_where(one => noticed.count(it => it.beat == one.beat) > 1)
        else panic("no two notes overlap")
      together = noticed.filter(it => it.beat == chord.beat).map(it => it.note)
      ["{name} hears the {named(together)} on top of each other, in beat {chord.beat + 1}."]
    }
    :too_many => {
      extra = Note.all.filter(note => times(note, notes) > times(note, request.tune))
      ["{name} hears the {named(extra)} too often."]
    }
    :out_of_order => ["{name} hears {in_turn(notes)}, but wants {in_turn(request.tune)}."]
  }
}

fn times(note: Note, notes: [Note]) -> Int { notes.count(it => it == note) }

fn in_turn(notes: [Note]) -> Text { notes.map(it => it.name).join(" then ") }

fn named(notes: [Note]) -> Text {
  "{listed(notes.map(it => Text(it.name)))} {if notes.size == 1 { "note" } else { "notes" }}"
}

// As in "a, b and c".
pub fn listed(items: [Text]) -> Text {
  last = items.last() else return ""
  if items.size == 1 { last } else { "{items[..items.size - 1].join(", ")} and {last}" }
}
