// The logbook that the browser remembers between visits, and shares between its tabs.
import storage
import ./rules/choir { Buoy }
import ./rules/hearing { Hearing }
import ./rules/records { Kept, Logbook }
import ./rules/salvage { read_logbook }

live saved = storage.slot("logbook", Logbook {}, from_text: read_logbook)

// A tab that was asleep may not have been told what the others saved.
pub fn read_again() { @saved.read_again() }

pub fn last_opened() -> Int { @saved.value.last_opened }

pub fn is_solved(number: Int) -> Bool { @saved.value.solved.has(number) }

pub fn is_starred(number: Int) -> Bool { @saved.value.starred.has(number) }

pub fn buoys_in(number: Int) -> List<Buoy>? { @saved.value.buoys.get(number) }

pub fn is_helped(number: Int) -> Bool { @saved.value.is_helped(number) }

pub fn kept_in(number: Int) -> Kept? { @saved.value.kept.get(number) }

pub fn record_opening(number: Int) { @saved.change(it => it.note_opening(number)) }

pub fn record_buoys(number: Int, buoys: [Buoy], is_helped: Bool) {
  @saved.change(it => it.note_buoys(number, buoys, is_helped))
}

pub fn record_kept(number: Int, buoys: [Buoy], was_helped: Bool) {
  @saved.change(it => it.note_kept(number, buoys, was_helped))
}

// Says whether the call earns a star.
pub fn record_call(number: Int, hearings: [Hearing], was_helped: Bool) -> Bool {
  @saved.change(it => it.note_call(number, hearings, was_helped))
}
