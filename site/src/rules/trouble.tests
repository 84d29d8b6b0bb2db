import ./choir { Bank, Buoy, Choir, Limits }
import ./hearing { Role, Scene, Whale }
import ./sea { Point }
import ./voyage

test "at first Luna's note is too faint, and Barnaby wakes" {
  puzzle = voyage.puzzles[0]
  expect in_words(puzzle.scene.hearings(puzzle.starting_choir()))
    == "Luna's middle note is too faint. Barnaby wakes at the middle note."
  expect in_words(puzzle.scene.hearings(puzzle.solving_choir())) == ""
}

// Each buoy sings low and then high, at a loudness of 50. A delay of 30 cancels another's low note.
fn said(role: Role, rests_and_delays: [(choir.Rests, choir.Delay)]) -> Text {
  at = Point(100, 180)
  limits = Limits { bank: Bank { center: at, radius: 10 }, buoys: 4, rests: 2 }
  buoys = rests_and_delays.map(((rests, delay)) => Buoy { at, rests, delay })
  scene = Scene { call: [:low, :high], whales: [Whale { name: "Ann", at: Point(500, 180), role }] }
  in_words(scene.hearings(Choir.of(limits, buoys) else panic("they're on the bank")))
}

fn wants(tune: [Note]) -> Role { :waiting(Request { tune, loudness: 40 }) }

test "each reason for no answer names just the notes at fault" {
  expect said(wants([:low, :high]), [(0, 0), (0, 30)]) == "Ann's low note is too faint."
  expect said(wants([:low, :middle, :high]), [])
    == "Ann's low, middle and high notes are too faint."
  expect said(wants([:low, :high, :low, :high]), [(0, 0), (0, 30)])
    == "Ann's low note is too faint. Ann has to hear the high note a second time."
  expect said(wants([:low, :high]), [(0, 0), (1, 0)])
    == "Ann hears the low and high notes on top of each other, in beat 2."
  expect said(wants([:low, :high]), [(0, 0), (2, 0), (2, 30)])
    == "Ann hears the high note too often."
  expect said(wants([:high, :low]), [(0, 0)]) == "Ann hears low then high, but wants high then low."
}

test "a sleeper wakes at the notes of the beats that are too loud" {
  expect said(:asleep(40), [(0, 0)]) == "Ann wakes at the low and high notes."
  expect said(:asleep(40), [(0, 0), (0, 30)]) == "Ann wakes at the high note."

  // Neither note would do it alone.
  expect said(:asleep(60), [(0, 0), (1, 0)]) == "Ann wakes at the low and high notes."
}
