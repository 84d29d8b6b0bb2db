// What a logbook holds, and what each entry changes in it.
import json { Json }
import ./choir { Buoy }
import ./hearing { Hearing }

// Buoys are kept together with whether they had help, so Start over can't part them from it.
pub data Kept { buoys: List<Buoy>, is_helped: Bool }
pub Kept is Json

// Puzzles are known by their numbers.
pub data Logbook {
  last_opened: Int = 1,
  solved: List<Int> = [],
  buoys: Map<Int, List<Buoy>> = Map(),
  helped: Map<Int, Bool> = Map(),
  starred: List<Int> = [],
  kept: Map<Int, Kept> = Map(),
}

pub Logbook is Json

pub fn Logbook.is_helped(self, number: Int) -> Bool {
  // Saved buoys count as helped unless the logbook says that they weren't.
  claim if @buoys.has(number) { result == (@helped.get(number) != some(false)) }

  @helped.get(number) else @buoys.has(number)
}

pub fn Logbook.note_opening(edit self, number: Int) {
  claim identical(self, Logbook { ..old self, last_opened: number })

  @last_opened = number
}

pub fn Logbook.note_buoys(edit self, number: Int, buoys: [Buoy], is_helped: Bool) {
  claim @buoys.get(number) is some(noted) and noted == buoys
  claim @is_helped(number) == is_helped

  // No win or star is gained or lost, and nor are another puzzle's buoys or its record of help.
  claim identical(self, Logbook { ..old self, buoys: @buoys, helped: @helped })
  claim every other: Int {
    other == number
      or (@buoys.get(other) == (old @buoys).get(other)
        and @helped.get(other) == (old @helped).get(other))
  }

  @buoys[number] = buoys
  @helped[number] = is_helped
}

// `was_helped` is the keeper's own record, which the logbook's may be ahead of or behind.
pub fn Logbook.note_kept(edit self, number: Int, buoys: [Buoy], was_helped: Bool) {
  claim @kept.get(number) is some(set)
    and set.buoys == buoys
    and set.is_helped == (was_helped or old @is_helped(number))

  // No puzzle's own buoys, help, win or star changes, and nor does another puzzle's kept set.
  claim identical(self, Logbook { ..old self, kept: @kept })
  claim every other: Int {
    other == number or @kept.get(other) == (old @kept).get(other)
  }

  @kept[number] = Kept { buoys, is_helped: was_helped or @is_helped(number) }
}

// Says whether the call earns a star. `was_helped` is the singer's own record, since the logbook
// may have been changed or damaged since it gave out the buoys that were sung.
pub fn Logbook.note_call(edit self, number: Int, hearings: [Hearing], was_helped: Bool) -> Bool {
  // A call wins only its own puzzle, and only if it's a solution. No win is ever taken back.
  claim every puzzle: Int {
    @solved.has(puzzle)
      == ((old @solved).has(puzzle) or (puzzle == number and hearing.is_solved(hearings)))
  }

  // The same goes for a star, which also takes a puzzle that neither record calls helped.
  claim result == (hearing.is_solved(hearings) and not was_helped and not old @is_helped(number))
  claim every puzzle: Int {
    @starred.has(puzzle) == ((old @starred).has(puzzle) or (puzzle == number and result))
  }

  // Saved buoys whose record of help is missing, as it is once it's damaged, never earn one.
  claim if @buoys.has(number) and not @helped.has(number) { @starred == old @starred }
  claim identical(self, Logbook { ..old self, solved: @solved, starred: @starred })

  if not hearing.is_solved(hearings) { return false }
  if not @solved.has(number) { @solved.push(number) }
  if was_helped or @is_helped(number) { return false }
  if not @starred.has(number) { @starred.push(number) }
  true
}
