// Reads a logbook from saved text, or as much of it as isn't damaged.
import json { Json, RawJson }
import ./choir { Buoy }
import ./records { Kept, Logbook }

// Returns none if no part can be read.
pub fn read_logbook(text: Str) -> Logbook? {
  if json.try_decode<Logbook>(text) is some(whole) { whole } else { read_parts(text) }
}

// Each of these reads one part of a logbook and skips the rest, so damage elsewhere can't spoil it.
data Opening is Json { last_opened: Int }
data Wins is Json { solved: List<RawJson> }
data Moorings is Json { buoys: List<RawJson> }
data Help is Json { helped: List<RawJson> }
data Stars is Json { starred: List<RawJson> }
data KeptSets is Json { kept: List<RawJson> }

fn read_parts(text: Str) -> Logbook? {
  var found = Found { text }
  found.add<Opening>((edit book, part) => book.last_opened = part.last_opened)
  found.add<Wins>((edit book, part) => book.solved = readable(part.solved))
  found.add<Moorings>((edit book, part) => book.buoys = first_for_each_puzzle(readable(part.buoys)))
  found.add<Help>((edit book, part) => book.helped = helped_if_any_says_so(readable(part.helped)))
  found.add<Stars>((edit book, part) => book.starred = readable(part.starred))
  found.add<KeptSets>((edit book, part) => {
    book.kept = first_for_each_puzzle(part.kept.filter_map(entry => read_kept(entry.text())))
  })

  found.book
}

// There's no logbook until some part of the text has been read.
data Found { text: Str, book: Logbook? = none }

fn Found.add<Part: Json>(edit self, fill_in: fn(edit Logbook, Part)) {
  part = json.try_decode<Part>(@text) else return
  var book = @book.take() else Logbook {}
  fill_in(edit book, part)
  @book = book
}

fn readable<T: Json + Owned>(entries: [RawJson]) -> List<T> {
  entries.filter_map(entry => json.try_decode<T>(entry.text()))
}

data KeptBuoys is Json { buoys: List<Buoy> }

// A set whose record of help can't be read counts as helped.
fn read_kept(entry: Str) -> (Int, Kept)? {
  if json.try_decode<(Int, Kept)>(entry) is some(whole) { return whole }
  (number, set) = try json.try_decode<(Int, KeptBuoys)>(entry)
  (number, Kept { buoys: set.buoys, is_helped: true })
}

// If a puzzle's buoys or its kept set are listed twice, the first is believed.
fn first_for_each_puzzle<T>(take entries: List<(Int, T)>) -> Map<Int, T> {
  var firsts = Map<Int, T>()
  for (number, entry) in take entries {
    if not firsts.has(number) { firsts[number] = entry }
  }

  firsts
}

// If a puzzle's help is listed twice, the record that gives no star is believed.
fn helped_if_any_says_so(entries: [(Int, Bool)]) -> Map<Int, Bool> {
  var helped = Map<Int, Bool>()
  for (number, is_helped) in entries { helped[number] = is_helped or helped.get(number) == true }
  helped
}
