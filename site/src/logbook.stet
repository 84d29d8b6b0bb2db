// What the browser remembers between visits.
import json { Json }
import storage
import ./rules/choir { Buoy }

// Puzzles are known by their numbers.
data Logbook { last_opened: Int = 1, solved: List<Int> = [], buoys: Map<Int, List<Buoy>> = Map() }
Logbook is Json

live saved = storage.slot("logbook", Logbook {})

// A tab that was asleep may not have been told what the others saved.
pub fn read_again() { @saved.read_again() }

pub fn last_opened() -> Int { @saved.value.last_opened }

pub fn is_solved(number: Int) -> Bool { @saved.value.solved.has(number) }

pub fn buoys_in(number: Int) -> List<Buoy>? { @saved.value.buoys.get(number) }

pub fn record_opening(number: Int) { @saved.change(it => it.last_opened = number) }

pub fn record_buoys(number: Int, buoys: [Buoy]) { @saved.change(it => it.buoys[number] = buoys) }

pub fn record_solved(number: Int) {
  @saved.change(it => if not it.solved.has(number) { it.solved.push(number) })
}
