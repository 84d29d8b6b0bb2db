// The ten puzzles of the voyage. Each brings in one new idea.
import ./choir { Bank, Buoy, Limits }
import ./hearing { Scene, Whale }
import ./puzzle { Puzzle }
import ./request { Request }
import ./sea { Point }
import ./song { Note }

pub const puzzles: List<Puzzle> = [
  two_voices,
  company,
  light_sleeper,
  two_notes,
  the_cliff,
  against_the_wall,
  rising_tune,
  say_it_twice,
  backward,
  nursery,
]

claim every puzzle in puzzles { puzzle.calls_one_whale() }
claim every puzzle in puzzles { puzzle.asks_for_a_hush() }
claim every puzzle in puzzles { puzzle.leaves_no_buoy_spare() }

fn waiting(name: Str, at: Point, tune: [Note], loudness: Int) -> Whale {
  Whale { name, at, role: :waiting(Request { tune, loudness }) }
}

fn asleep(name: Str, at: Point, limit: Int) -> Whale { Whale { name, at, role: :asleep(limit) } }

const two_voices = Puzzle {
  title: "Two voices",
  brief: "Luna is listening for a note, but it's Barnaby who gets it. Slide buoy B's delay "
    + "until the light falls on her, and the dark on him.",
  hint: "A wave of this note lasts 2.5 ms, so the pattern repeats that often. Try a delay of "
    + "about 2 ms on B.",
  scene: Scene {
    call: [:middle],
    whales: [
      waiting("Luna", Point(600, 110), [:middle], 80),
      asleep("Barnaby", Point(470, 285), 20),
    ],
  },
  limits: Limits { bank: Bank { center: Point(130, 180), radius: 70 }, buoys: 2 },
  start: [Buoy { at: Point(130, 152) }, Buoy { at: Point(130, 208), delay: 16 }],
  solution: [Buoy { at: Point(130, 152) }, Buoy { at: Point(130, 208), delay: 41 }],
}

const company = Puzzle {
  title: "Company",
  brief: "One buoy is too faint for Orla, and too loud for her neighbors. Moor a second, and "
    + "drag the two about the sandbank.",
  hint: "Stand the buoys side by side, facing Orla. The closer together they are, the wider "
    + "the dark lanes spread.",
  scene: Scene {
    call: [:low],
    whales: [
      waiting("Orla", Point(620, 200), [:low], 75),
      asleep("Moss", Point(400, 70), 22),
      asleep("Pebble", Point(400, 300), 22),
    ],
  },
  limits: Limits { bank: Bank { center: Point(140, 200), radius: 75 }, buoys: 2 },
  start: [Buoy { at: Point(140, 200) }],
  solution: [Buoy { at: Point(201, 177), delay: 2 }, Buoy { at: Point(204, 238) }],
}

const light_sleeper = Puzzle {
  title: "A light sleeper",
  brief: "Wren wakes at a whisper. To hush her, the two arrivals have to be exactly out of "
    + "step, and equally strong.",
  hint: "Listen as Wren. Nudge a delay until one buoy's crests meet the other's troughs, and "
    + "then turn the nearer buoy down.",
  scene: Scene {
    call: [:high],
    whales: [waiting("Atlas", Point(630, 90), [:high], 85), asleep("Wren", Point(150, 285), 3)],
  },
  limits: Limits { bank: Bank { center: Point(320, 170), radius: 70 }, buoys: 2 },
  start: [Buoy { at: Point(290, 195) }, Buoy { at: Point(350, 160) }],
  solution: [Buoy { at: Point(379, 180) }, Buoy { at: Point(316, 111), delay: 32, volume: 98 }],
}

const two_notes = Puzzle {
  title: "Two notes",
  brief: "Juno wants a low note, and then a middle one. Each makes a pattern of its own, and "
    + "both have to miss Tuck.",
  hint: "Arrivals that are a whole wave apart are in step for only one note. Make them reach "
    + "Juno together, and then change the buoys' spacing for Tuck. If Juno has some to spare, "
    + "turn both buoys down.",
  scene: Scene {
    call: [:low, :middle],
    whales: [
      waiting("Juno", Point(100, 90), [:low, :middle], 65),
      asleep("Tuck", Point(400, 290), 21),
    ],
  },
  limits: Limits { bank: Bank { center: Point(570, 110), radius: 75 }, buoys: 2 },
  start: [Buoy { at: Point(540, 70) }, Buoy { at: Point(610, 150) }],
  solution: [Buoy { at: Point(588, 43), delay: 19 }, Buoy { at: Point(609, 72), volume: 99 }],
}

const the_cliff = Puzzle {
  title: "The cliff",
  brief: "You have only one buoy, but the cliff sings back. Find a mooring where the echo "
    + "helps at Isla, and cancels at Fergus.",
  hint: "A delay moves the note and its echo alike. What matters here is how far the buoy is "
    + "from the cliff. If Fergus only just wakes, turn the buoy down a little.",
  scene: Scene {
    call: [:low],
    cliff: :north,
    whales: [waiting("Isla", Point(610, 130), [:low], 64), asleep("Fergus", Point(400, 250), 21)],
  },
  limits: Limits { bank: Bank { center: Point(130, 150), radius: 75 }, buoys: 1 },
  start: [Buoy { at: Point(130, 185) }],
  solution: [Buoy { at: Point(169, 143), volume: 97 }],
}

const against_the_wall = Puzzle {
  title: "Against the wall",
  brief: "Maud is hard of hearing, so she waits by the cliff, where the echoes can help. You have "
    + "three buoys to reach her with.",
  hint: "Each buoy's echo lags by nearly the same time at Maud, so line up the three direct "
    + "arrivals. A row of buoys that faces her makes a narrow beam.",
  scene: Scene {
    call: [:middle, :low],
    cliff: :east,
    whales: [
      waiting("Maud", Point(560, 80), [:middle, :low], 140),
      asleep("Dozer", Point(520, 285), 32),
    ],
  },
  limits: Limits { bank: Bank { center: Point(170, 180), radius: 85 }, buoys: 3 },
  start: [Buoy { at: Point(170, 180) }],
  solution: [
    Buoy { at: Point(195, 167) },
    Buoy { at: Point(190, 110), delay: 7 },
    Buoy { at: Point(158, 248), delay: 3 },
  ],
}

const rising_tune = Puzzle {
  title: "A rising tune",
  brief: "Sol asks for all three notes, from low to high. A dark lane shifts with the pitch, "
    + "so Nod needs a wide one.",
  hint: "Put three buoys in a row, so that each arrives about half a wave after the last at "
    + "Nod. Keep the middle one loudest, and turn the outer two down. If Nod still wakes, and "
    + "Sol has some to spare, turn all three down.",
  scene: Scene {
    call: [:low, :middle, :high],
    whales: [
      waiting("Sol", Point(620, 110), [:low, :middle, :high], 95),
      asleep("Nod", Point(360, 290), 31),
    ],
  },
  limits: Limits { bank: Bank { center: Point(130, 120), radius: 85 }, buoys: 3 },
  start: [Buoy { at: Point(100, 90) }, Buoy { at: Point(150, 160) }],
  solution: [
    Buoy { at: Point(213, 125), delay: 95 },
    Buoy { at: Point(143, 53), delay: 22, volume: 68 },
    Buoy { at: Point(119, 128), volume: 82 },
  ],
}

const say_it_twice = Puzzle {
  title: "Say it twice",
  brief: "A buoy sings the call only once, and Cleo wants it twice over. Here, buoys can rest "
    + "for whole beats before they start.",
  hint: "Tune one pair until Cleo hears the call and Bram hears little, and turn both down until "
    + "she only just hears it. Then do the same with a second pair that rests for two beats.",
  scene: Scene {
    call: [:high, :middle],
    whales: [
      waiting("Cleo", Point(100, 260), [:high, :middle, :high, :middle], 60),
      asleep("Bram", Point(400, 70), 20),
    ],
  },
  limits: Limits { bank: Bank { center: Point(590, 250), radius: 80 }, buoys: 4, rests: 2 },
  start: [Buoy { at: Point(570, 215) }, Buoy { at: Point(600, 285) }],
  solution: [
    Buoy { at: Point(630, 252), delay: 61, volume: 78 },
    Buoy { at: Point(637, 290), delay: 53, volume: 78 },
    Buoy { at: Point(668, 266), volume: 78, rests: 2 },
    Buoy { at: Point(609, 285), delay: 54, volume: 78, rests: 2 },
  ],
}

const backward = Puzzle {
  title: "Backward",
  brief: "The buoys sing low and then high, but Otto answers only to high and then low. This "
    + "time it's notes that have to vanish.",
  hint: "Let one pair cancel its low note at Otto and keep its high one. Let a second pair "
    + "rest for two beats, and do the opposite.",
  scene: Scene {
    call: [:low, :high],
    whales: [waiting("Otto", Point(590, 170), [:high, :low], 85)],
  },
  limits: Limits { bank: Bank { center: Point(140, 180), radius: 80 }, buoys: 4, rests: 2 },
  start: [Buoy { at: Point(140, 150) }, Buoy { at: Point(140, 210) }],
  solution: [
    Buoy { at: Point(190, 198), delay: 82 },
    Buoy { at: Point(219, 187), delay: 32 },
    Buoy { at: Point(190, 127), delay: 34, rests: 2 },
    Buoy { at: Point(214, 152), rests: 2 },
  ],
}

const nursery = Puzzle {
  title: "The nursery",
  brief: "Three calves have only just dropped off, and Mira is out beyond them. Call her home.",
  hint: "Add the buoys one at a time. Listen as whichever calf hears the most, and delay each new "
    + "buoy until its crests fall in the troughs of what's already there.",
  scene: Scene {
    call: [:low, :middle],
    cliff: :north,
    whales: [
      waiting("Mira", Point(635, 130), [:low, :middle], 120),
      asleep("Pip", Point(100, 130), 38),
      asleep("Fig", Point(150, 280), 38),
      asleep("Dot", Point(400, 300), 38),
    ],
  },
  limits: Limits { bank: Bank { center: Point(340, 150), radius: 85 }, buoys: 4 },
  start: [Buoy { at: Point(310, 150) }, Buoy { at: Point(370, 150) }],
  solution: [
    Buoy { at: Point(393, 136), volume: 86 },
    Buoy { at: Point(285, 125), delay: 131 },
    Buoy { at: Point(326, 161), delay: 96 },
    Buoy { at: Point(375, 186), delay: 61 },
  ],
}
