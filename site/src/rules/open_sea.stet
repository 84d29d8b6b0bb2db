// The endless puzzles that follow the voyage. Each is made backward from its solution: buoys are
// moored at random, and whales are put where those turn out to be loud and quiet.
import math { tau }
import random { Rng }
import ./arrivals { Call }
import ./choir { Bank, Buoy, Choir, Limits }
import ./field { Layer }
import ./hearing { Scene, Whale }
import ./puzzle { Puzzle }
import ./request { Request }
import ./sea { Cliff, Point }

const calls: List<Call> = [
  [:low],
  [:middle],
  [:high],
  [:low, :middle],
  [:high, :middle],
  [:high, :low],
]

const called_names: List<Text> = ["Astra", "Corin", "Halley", "Nerida", "Rune", "Vega"]
const sleeper_names: List<Text> = ["Bo", "Clam", "Drift", "Kip", "Mungo", "Puddle", "Winkle"]

// How far the thresholds are eased, so that the player needn't find the very same buoys.
const slack = 12

// The same number always gives the same puzzle.
pub fn numbered(number: Int) -> Puzzle {
  claim result.is_solved_by(result.solution) and not result.is_solved_by(result.start)
  claim result.asks_for_a_hush()
  claim result.leaves_no_buoy_spare()

  var rng = random.new(u64.wrap(number))
  loop {
    drawn = draw(edit rng, "Open sea {number}")
    if is_worth_playing(drawn) { return drawn }
  }
}

fn is_worth_playing(drawn: Puzzle) -> Bool {
  whales = drawn.scene.whales
  whales.size == 3
    and whales[1..].all(sleeper => sleeper.role.threshold() * 3 <= whales[0].role.threshold())
    and drawn.is_solved_by(drawn.solution)
    and not drawn.is_solved_by(drawn.start)
}

fn draw(edit rng: Rng, title: Str) -> Puzzle {
  claim every i, whale in result.scene.whales { (whale.role is :waiting(_)) == (i == 0) }
  claim result.leaves_no_buoy_spare()

  singers = draw_choir(edit rng)
  cliff: Cliff? = if rng.below(3) == 0 { :north } else { none }
  var scene = Scene { call: calls[rng.below(calls.size)], cliff, whales: [] }
  first_name = rng.below(100)
  for index, at in choose_spots(scene, singers) {
    names = if index == 0 { called_names } else { sleeper_names }
    name = names[(first_name + index) % names.size]
    scene.whales.push(suited_whale(scene, singers, name, at, is_called: index == 0))
  }

  Puzzle {
    title,
    brief: "Nobody has charted these waters, but {singers.buoys.size} buoys can get an answer here "
      + "without waking anyone.",
    hint: "Make the call loud enough first. Then move one buoy at a time across the line to that "
      + "whale, which swings the dark lanes and keeps its arrivals in step.",
    scene,
    limits: singers.limits,
    start: [Buoy { at: singers.limits.bank.center }],
    solution: singers.buoys,
  }
}

fn draw_choir(edit rng: Rng) -> Choir {
  claim result.buoys.size == result.limits.buoys

  x = if rng.below(2) == 0 { 110 } else { 610 }
  bank = Bank { center: Point(x, 120 + rng.below(130)), radius: 80 }
  limits = Limits { bank, buoys: 2 + rng.below(2) }
  var buoys = List<Buoy>()
  for _ in 0..limits.buoys {
    angle = tau * rng.float()
    at = bank.toward(angle, 25.0 + 50.0 * rng.float())
    buoys.push(Buoy { at, delay: rng.below(80) })
  }

  Choir.of(limits, buoys) else panic("the buoys were drawn within the limits")
}

// The loudest far-off spot, and then up to two of the quietest, with room for a whale at each.
fn choose_spots(scene: Scene, singers: Choir) -> List<Point> {
  var layers = List<Layer>()
  for beat in 0..scene.call.size { layers.append(field.layers(scene, singers.buoys, beat)) }

  center = singers.limits.bank.center
  var free = open_water().filter(spot => sea.distance(spot, center) > 170)
  far = free.filter(spot => sea.distance(spot, center) > 440)
  loudest = far.max_by(spot => loudnesses(layers, spot).min() else 0) else return []
  var chosen: List<Point> = [loudest]
  while chosen.size < 3 {
    free.retain(spot => chosen.all(other => sea.distance(spot, other) > 135))
    chosen.push(free.min_by(spot => loudnesses(layers, spot).max() else 0) else break)
  }

  chosen
}

// Spots where all of a whale fits on the chart.
fn open_water() -> List<Point> {
  var spots = List<Point>()
  for x in 90..=630 by 12 {
    for y in 75..=300 by 9 { spots.push(Point(x, y)) }
  }

  spots
}

fn loudnesses(layers: [Layer], at: Point) -> List<Int> {
  cell = at.y / field.cell_size * field.columns + at.x / field.cell_size
  layers.map(layer => layer.loudness(cell).to_int_clamped())
}

// A whale whose threshold these buoys meet, with some slack.
fn suited_whale(
  scene: Scene,
  singers: Choir,
  name: Str,
  at: Point,
  is_called: Bool = false,
) -> Whale {
  heard = scene.hearing(Whale { name, at, role: :asleep(0) }, singers)
  if not is_called { return Whale { name, at, role: :asleep(heard.peak + slack) } }
  faintest = Request { tune: scene.call, loudness: 0 }.faintest(heard.notes)
  Whale { name, at, role: :waiting(Request { tune: scene.call, loudness: faintest - slack }) }
}
