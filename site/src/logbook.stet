// What the browser remembers between visits.
import json { Json, RawJson }
import storage
import ./rules/choir { Buoy }
import ./rules/hearing { Hearing }

// Buoys are kept together with whether they had help, so Start over can't part them from it.
pub data Kept { buoys: List<Buoy>, is_helped: Bool }
pub Kept is Json

// Puzzles are known by their numbers.
data Logbook {
  last_opened: Int = 1,
  solved: List<Int> = [],
  buoys: Map<Int, List<Buoy>> = Map(),
  helped: Map<Int, Bool> = Map(),
  starred: List<Int> = [],
  kept: Map<Int, Kept> = Map(),
}

Logbook is Json

fn Logbook.is_helped(self, number: Int) -> Bool {
  // Saved buoys count as helped unless the logbook says that they weren't.
  claim if @buoys.has(number) { result == (@helped.get(number) != some(false)) }

  @helped.get(number) else @buoys.has(number)
}

fn Logbook.note_opening(edit self, number: Int) {
  claim identical(self, Logbook { ..old self, last_opened: number })

  @last_opened = number
}

fn Logbook.note_buoys(edit self, number: Int, buoys: [Buoy], is_helped: Bool) {
  claim @buoys.get(number) is some(kept) and kept == buoys
  claim @is_helped(number) == is_helped

  // No win or star is gained or lost, and nor are another puzzle's buoys or its record of help.
  claim identical(self, Logbook { ..old self, buoys: @buoys, helped: @helped })
  claim every other: Int {
    other == number
      or (@buoys.get(other) == (old @buoys).get(other)
        and @helped.get(other) == (old @helped).get(other))
  }

  @buoys[number] = buoys
  @helped[number] = is_helped
}

// `was_helped` is the keeper's own record, which the logbook's may be ahead of or behind.
fn Logbook.note_kept(edit self, number: Int, buoys: [Buoy], was_helped: Bool) {
  claim @kept.get(number) is some(set)
    and set.buoys == buoys
    and set.is_helped == (was_helped or old @is_helped(number))

  // No puzzle's own buoys, help, win or star changes, and nor does another puzzle's kept set.
  claim identical(self, Logbook { ..old self, kept: @kept })
  claim every other: Int {
    other == number or @kept.get(other) == (old @kept).get(other)
  }

  @kept[number] = Kept { buoys, is_helped: was_helped or @is_helped(number) }
}

// Says whether the call earns a star. `was_helped` is the singer's own record, since the logbook
// may have been changed or damaged since it gave out the buoys that were sung.
fn Logbook.note_call(edit self, number: Int, hearings: [Hearing], was_helped: Bool) -> Bool {
  // A call wins only its own puzzle, and only if it's a solution. No win is ever taken back.
  claim every puzzle: Int {
    @solved.has(puzzle)
      == ((old @solved).has(puzzle) or (puzzle == number and hearing.is_solved(hearings)))
  }

  // The same goes for a star, which also takes a puzzle that neither record calls helped.
  claim result == (hearing.is_solved(hearings) and not was_helped and not old @is_helped(number))
  claim every puzzle: Int {
    @starred.has(puzzle) == ((old @starred).has(puzzle) or (puzzle == number and result))
  }

  // Saved buoys whose record of help is missing, as it is once it's damaged, never earn one.
  claim if @buoys.has(number) and not @helped.has(number) { @starred == old @starred }
  claim identical(self, Logbook { ..old self, solved: @solved, starred: @starred })

  if not hearing.is_solved(hearings) { return false }
  if not @solved.has(number) { @solved.push(number) }
  if was_helped or @is_helped(number) { return false }
  if not @starred.has(number) { @starred.push(number) }
  true
}

fn read_logbook(text: Str) -> Logbook? {
  if json.try_decode<Logbook>(text) is some(whole) { whole } else { salvage(text) }
}

// Each of these reads one part of a logbook and skips the rest, so damage elsewhere can't spoil it.
data Opening is Json { last_opened: Int }
data Wins is Json { solved: List<RawJson> }
data Moorings is Json { buoys: List<RawJson> }
data Help is Json { helped: List<RawJson> }
data Stars is Json { starred: List<RawJson> }
data KeptSets is Json { kept: List<RawJson> }
data KeptBuoys is Json { buoys: List<Buoy> }

// Returns none if no part can be read.
fn salvage(text: Str) -> Logbook? {
  opening = json.try_decode<Opening>(text)
  wins = json.try_decode<Wins>(text)
  moorings = json.try_decode<Moorings>(text)
  help = json.try_decode<Help>(text)
  stars = json.try_decode<Stars>(text)
  sets = json.try_decode<KeptSets>(text)
  if opening is none
      and wins is none
      and moorings is none
      and help is none
      and stars is none
      and sets is none {
    return none
  }

  var book = Logbook {}
  if opening is some(part) { book.last_opened = part.last_opened }
  if wins is some(part) { book.solved = readable<Int>(part.solved) }
  if stars is some(part) { book.starred = readable<Int>(part.starred) }
  if moorings is some(part) {
    for (number, buoys) in readable<(Int, List<Buoy>)>(part.buoys) {
      if not book.buoys.has(number) { book.buoys[number] = buoys }
    }
  }

  if help is some(part) {
    for (number, is_helped) in readable<(Int, Bool)>(part.helped) {
      // Of two records that disagree, the one that gives no star is believed.
      if is_helped or not book.helped.has(number) { book.helped[number] = is_helped }
    }
  }

  if sets is some(part) {
    for (number, set) in part.kept.filter_map(entry => read_kept(entry.text())) {
      if not book.kept.has(number) { book.kept[number] = set }
    }
  }

  book
}

// A set whose record of help can't be read counts as helped.
fn read_kept(entry: Str) -> (Int, Kept)? {
  if json.try_decode<(Int, Kept)>(entry) is some(whole) { return whole }
  (number, set) = try json.try_decode<(Int, KeptBuoys)>(entry)
  (number, Kept { buoys: set.buoys, is_helped: true })
}

fn readable<T: Json + Owned>(entries: [RawJson]) -> List<T> {
  entries.filter_map(entry => json.try_decode<T>(entry.text()))
}

live saved = storage.slot("logbook", Logbook {}, from_text: read_logbook)

// A tab that was asleep may not have been told what the others saved.
pub fn read_again() { @saved.read_again() }

pub fn last_opened() -> Int { @saved.value.last_opened }

pub fn is_solved(number: Int) -> Bool { @saved.value.solved.has(number) }

pub fn is_starred(number: Int) -> Bool { @saved.value.starred.has(number) }

pub fn buoys_in(number: Int) -> List<Buoy>? { @saved.value.buoys.get(number) }

pub fn is_helped(number: Int) -> Bool { @saved.value.is_helped(number) }

pub fn kept_in(number: Int) -> Kept? { @saved.value.kept.get(number) }

pub fn record_opening(number: Int) { @saved.change(it => it.note_opening(number)) }

pub fn record_buoys(number: Int, buoys: [Buoy], is_helped: Bool) {
  @saved.change(it => it.note_buoys(number, buoys, is_helped))
}

pub fn record_kept(number: Int, buoys: [Buoy], was_helped: Bool) {
  @saved.change(it => it.note_kept(number, buoys, was_helped))
}

// Says whether the call earns a star.
pub fn record_call(number: Int, hearings: [Hearing], was_helped: Bool) -> Bool {
  @saved.change(it => it.note_call(number, hearings, was_helped))
}
