import random
import test_tabs { css, role, wait }
import ./playing { open_logbook, open_puzzle, open_solution, readings, sing }
import ./rules/sea

with test_tabs

test "each puzzle keeps its own buoys, even after a reload" {
  tab = open_puzzle(1)
  tab.type("Delay of B", "33")
  tab.click("Puzzle 2")
  tab.type("Volume of A", "70")
  tab.reload()
  expect readings(tab) == ["0.00 ms", "70%"]
  tab.click("Puzzle 1")
  expect readings(tab) == ["0.00 ms", "100%", "1.65 ms", "100%"]
}

test "a puzzle is marked as solved only once the right call has been sung" {
  tab = open_puzzle(1)
  for delay in ["35", "41"] {
    tab.type("Delay of B", delay)
    expect tab.count(css(".solved")) == 0
    tab.click("Sing the call")
    wait(2300ms)
  }

  tab.reload()
  expect tab.texts(css(".solved")) == ["1"]
}

test "a saved win stays, though its buoys would now wake a sleeper" {
  tab = open_logbook(
    `{"last_opened":5,"solved":[5],"buoys":`
      + `[[5,[{"at":{"x":169,"y":143},"delay":0,"volume":100,"rests":0}]]]}`
  )
  expect tab.texts(css(".solved")) == ["5"]
  expect tab.attribute("Buoy A", "transform") == "translate(169 143)"
  expect tab.texts(css(".verdict")) == ["will answer", "will wake"]
  expect sing(tab) == "Isla answers! Fergus wakes up." and tab.texts(css(".solved")) == ["5"]
}

test "a logbook that makes no sense is ignored" {
  tab = open_puzzle(1)
  wrong_shape = `{"buoys":{"1":[{"at":{"x":590,"y":110},"delay":0,"volume":9,"rests":0}]}}`
  tab.store(:local, "logbook", each(wrong_shape, `{"last_opened":-4}`, "whale"))
  tab.reload()
  expect readings(tab) == ["0.00 ms", "100%", "0.80 ms", "100%"]
}

test "a delay that's over the most costs only its own puzzle's buoys, even after the next save" {
  set_time_limit(120s)
  tab = open_logbook(
    `{"last_opened":1,"solved":[1,2,3],"buoys":[`
      + `[1,[{"at":{"x":130,"y":180},"delay":0,"volume":9,"rests":0}]],`
      + `[2,[{"at":{"x":140,"y":200},"delay":161,"volume":100,"rests":0}]]]}`
  )
  if each(false, true) {
    tab.click("Puzzle 4")
    tab.reload()
    expect tab.texts(css("[aria-current]")) == ["4"]
    tab.click("Puzzle 1")
  }

  expect tab.texts(css(".solved")) == ["1", "2", "3"]
  expect readings(tab) == ["0.00 ms", "9%"]
  tab.click("Puzzle 2")
  expect readings(tab) == ["0.00 ms", "100%"]
  expect tab.attribute("Buoy A", "transform") == "translate(140 200)"
}

test "an unreadable win is dropped alone, and puzzle 1 opens in place of an unreadable one" {
  tab = open_logbook(`{"last_opened":"x","solved":[1,"two",3],"buoys":[]}`)
  expect tab.texts(css("[aria-current]")) == ["1"] and tab.texts(css(".solved")) == ["1", "3"]

  tab.store(:local, "logbook", "whale")
  tab.reload()
  expect tab.texts(css("[aria-current]")) == ["1"] and tab.count(css(".solved")) == 0
}

test "saved buoys come back only if the puzzle allows them" {
  set_time_limit(120s)
  (x, rests, count, is_allowed) =
    each((130, 0, 2, true), (590, 0, 2, false), (130, 1, 2, false), (130, 0, 3, false))
  buoy = `{"at":{"x":` + "{x}" + `,"y":180},"delay":0,"volume":9,"rests":` + "{rests}" + `}`
  buoys = List.filled(count, buoy).join(",")
  tab = open_puzzle(1)
  tab.store(:local, "logbook", `{"buoys":[[1,[` + buoys + `]]]}`)
  tab.reload()
  expect readings(tab)[1] == if is_allowed { "9%" } else { "100%" }
}

test "the game goes on when nothing can be saved" {
  tab = open_puzzle(1)
  tab.set_storage_full(true)
  tab.click("Puzzle 2")
  tab.type("Volume of A", "70")
  expect readings(tab) == ["0.00 ms", "70%"]
  expect tab.has_text(role(:alert), "couldn't be saved")
  tab.type("Delay of A", "20")
  tab.click("Moor B")
  tab.click("Undo")
  tab.click("Puzzle 1")
  tab.click("Puzzle 2")
  expect readings(tab) == ["1.00 ms", "70%"]
}

test "two tabs that sing at the same time both keep their buoys and their wins" {
  set_time_limit(120s)
  (one, other) = (open_solution(1), open_solution(3))
  one.click("Sing the call")
  other.click("Sing the call")
  wait(2300ms)
  other.close()
  one.reload()
  expect one.texts(css(".solved")) == ["1", "3"]
  expect readings(one) == ["0.00 ms", "100%", "1.60 ms", "98%"]
  one.click("Puzzle 1")
  expect readings(one) == ["0.00 ms", "100%", "2.05 ms", "100%"]
}

test "a tab that has missed another's win doesn't erase it" {
  tab = open_solution(1)
  tab.click("Sing the call")
  tab.store(:local, "logbook", `{"solved":[4]}`, is_heard: false)
  wait(2300ms)
  tab.reload()
  expect tab.texts(css(".solved")) == ["1", "4"]
}

test "a nudge or an Undo doesn't erase what another tab did in the same puzzle" {
  set_time_limit(120s)
  one = open_puzzle(1)
  one.click("Volume of A, less")
  other = open_puzzle(1)
  other.type("Delay of B", "41")
  if each(true, false) { one.click("Volume of A, less") } else { one.press("ctrl+z") }
  other.reload()
  expect readings(other)[2] == "2.05 ms"
}

// `undoable` is the volumes from before each of this tab's changes that it may still take back.
data Player { puzzle: Int = 1, undoable: List<List<Int>> = [] }

test "tabs that take turns at random share one set of buoys, and undo only their own changes" {
  set_time_limit(120s)
  var rng = random.new(each(1, 2))
  tabs = [open_puzzle(1), open_puzzle(1)]
  var players = [Player {}, Player {}]
  var volumes: Map<Int, List<Int>> = Map.of([1, 3], puzzle => (puzzle, [100, 100]))
  for turn in 0..40 {
    who = rng.below(2)
    (tab, puzzle) = (tabs[who], players[who].puzzle)
    before = copy volumes[puzzle]
    match rng.below(6) {
      0 => {
        players[who] = Player { puzzle: if puzzle == 1 { 3 } else { 1 } }
        tab.click("Puzzle {players[who].puzzle}")
      }
      1 | 2 => {
        tab.press("ctrl+z")
        volumes[puzzle] = players[who].undoable.pop() else before
      }
      else => {
        // The buoys alternate, so that each change is a step of its own.
        buoy = players[who].undoable.size % 2
        tab.type("Volume of {choir.letter(buoy)}", "{turn}")
        volumes[puzzle][buoy] = turn
        players[who].undoable.push(before)
      }
    }

    if volumes[puzzle] != before and players[1 - who].puzzle == puzzle {
      players[1 - who].undoable.clear()
    }

    for i, player in players {
      shown = readings(tabs[i]).filter(it => it.ends_with("%"))
      expect shown == volumes[player.puzzle].map(volume => "{volume}%")
      expect tabs[i].is_disabled("Undo") == player.undoable.is_empty()
    }
  }
}

test "a tab that has missed another's buoys starts from them, whatever it does next" {
  set_time_limit(120s)
  tab = open_puzzle(10)
  tab.type("Volume of A", "9")
  elsewhere = tab.stored(:local, "logbook")
  tab.click("Start over")
  tab.type("Delay of B", "5")
  tab.press("ctrl+z")
  tab.store(:local, "logbook", elsewhere, is_heard: false)
  tab.click(each("Delay of A, more", "Moor C", "Haul in B", "Undo", "Redo"))
  tab.reload()
  expect readings(tab)[1] == "9%"
}

test "a call isn't judged by buoys that another tab changed while it was sung" {
  set_time_limit(120s)
  (one, other) = (open_puzzle(1), open_puzzle(1))
  one.click("Sing the call")
  wait(1700ms)
  other.type("Delay of B", "41")
  wait(1s)
  expect one.is_visible("That should do it. Sing the call!") and one.count(css(".solved")) == 0
}

// None of these can be read as any part of a logbook, though some look like a puzzle's number.
table Rubbish   | text: Str {
  null          | `null`
  truth         | `true`
  quoted        | `"3"`
  fraction      | `2.5`
  huge          | `1e999`
  nested        | `[[4]]`
  object        | `{"5":5}`
  repeated_name | `{"x":1,"x":2}`
}

fn written<T: Json>(value: T, damage: Rubbish?) -> Text {
  if damage is some(rubbish) { rubbish.text } else { json.encode(value) }
}

fn listed(items: [Text], damage: Rubbish? = none) -> Text {
  if damage is some(rubbish) { rubbish.text } else { "[{items.join(",")}]" }
}

table Setting | most: Int {
  x           | 720
  y           | 360
  delay       | 160
  volume      | 100
  rests       | 2
}

type BadValue = too_low | too_high | rubbish(Rubbish)

// Where a puzzle's entry is damaged. A bad buoy goes among the good ones.
type Damage =
  | entry(Rubbish)
  | number(Rubbish)
  | list(Rubbish)
  | buoy(place: u8, Rubbish)
  | setting(place: u8, Setting, BadValue)

fn bad_buoy(setting: Setting, bad: BadValue) -> Text {
  value: Text = match bad {
    :too_low => "-1"
    :too_high => "{setting.most + 1}"
    :rubbish(rubbish) => rubbish.text
  }

  good = `{"at":{"x":1,"y":1},"delay":1,"volume":1,"rests":1}`
  good.replace("\"{setting.name}\":1", "\"{setting.name}\":{value}")
}

// `around` writes whatever holds the list of buoys.
fn written_entry(number: Int, buoys: [Buoy], damage: Damage?, around: fn(Str) -> Text) -> Text {
  var items = buoys.map(buoy => json.encode(buoy))
  match damage {
    none => {}
    some(:entry(rubbish)) => return rubbish.text
    some(:number(rubbish)) => return listed([rubbish.text, around(listed(items))])
    some(:list(rubbish)) => return listed(["{number}", around(rubbish.text)])
    some(:buoy(place, rubbish)) => items.insert(Int(place) % (items.size + 1), rubbish.text)
    some(:setting(place, setting, bad)) =>
      items.insert(Int(place) % (items.size + 1), bad_buoy(setting, bad))
  }

  listed(["{number}", around(listed(items))])
}

fn written_set(number: Int, set: Kept, damage: Damage?, help_damage: Rubbish?) -> Text {
  help = written(set.is_helped, help_damage)
  written_entry(
    number,
    set.buoys,
    damage,
    list => `{"buoys":` + list + `,"is_helped":` + help + `}`,
  )
}

type HelpDamage = entry(Rubbish) | number(Rubbish) | answer(Rubbish)

fn written_help(number: Int, was_helped: Bool, damage: HelpDamage?) -> Text {
  match damage {
    none => listed(["{number}", "{was_helped}"])
    some(:entry(rubbish)) => rubbish.text
    some(:number(rubbish)) => listed([rubbish.text, "{was_helped}"])

    // `true` is a sound answer here, so 0 stands in for it.
    some(:answer(:truth)) => listed(["{number}", "0"])
    some(:answer(rubbish)) => listed(["{number}", rubbish.text])
  }
}

test "whatever is damaged, just the sound parts of a logbook are read, and saved again" (
  last_opened: (Int, Rubbish?),
  wins: List<(Int, Rubbish?)>,
  all_wins: Rubbish?,
  entries: Map<Int, (List<Buoy>, Damage?)>,
  all_entries: Rubbish?,
  help: Map<Int, (Bool, HelpDamage?)>,
  all_help: Rubbish?,
  stars: List<(Int, Rubbish?)>,
  all_stars: Rubbish?,
  sets: Map<Int, (Kept, Damage?, Rubbish?)>,
  all_sets: Rubbish?,
) {
  var sound = Logbook {}
  if last_opened.1 is none { sound.last_opened = last_opened.0 }
  for (number, damage) in wins {
    if damage is none and all_wins is none { sound.solved.push(number) }
  }

  for number, (buoys, damage) in entries {
    if damage is none and all_entries is none { sound.buoys[number] = buoys }
  }

  for number, (was_helped, damage) in help {
    if damage is none and all_help is none { sound.helped[number] = was_helped }
  }

  for (number, damage) in stars {
    if damage is none and all_stars is none { sound.starred.push(number) }
  }

  for number, (set, damage, help_damage) in sets {
    if damage is none and all_sets is none {
      sound.kept[number] = Kept { ..set, is_helped: set.is_helped or help_damage is not none }
    }
  }

  text = `{"last_opened":`
    + written(last_opened.0, last_opened.1)
    + `,"solved":`
    + listed(wins.map(win => written(win.0, win.1)), damage: all_wins)
    + `,"buoys":`
    + listed(
      entries.map((number, it) => written_entry(number, it.0, it.1, list => list)),
      damage: all_entries,
    )
    + `,"helped":`
    + listed(help.map((number, it) => written_help(number, it.0, it.1)), damage: all_help)
    + `,"starred":`
    + listed(stars.map(star => written(star.0, star.1)), damage: all_stars)
    + `,"kept":`
    + listed(sets.map((number, it) => written_set(number, it.0, it.1, it.2)), damage: all_sets)
    + `}`
  expect (read_logbook(text) else Logbook {}) == sound
  expect read_logbook(json.encode(sound)) == sound
}

test "a repeated puzzle or name, or deep nesting, costs no win" {
  deep = "[".repeat(5000) + "]".repeat(5000)
  rest = each(
    `"buoys":[[2,[]],[2,[]]]`,
    `"buoys":[],"buoys":[]`,
    `"buoys":` + deep,
    `"last_opened":` + deep,
    `"kept":[],"kept":[]`,
    `"kept":` + deep,
  )
  expect read_logbook(`{"solved":[1,2],` + rest + `}`)?.solved == [1, 2]
}

test "of two sets of buoys for one puzzle, the first that can be read is used" {
  book = read_logbook(`{"buoys":[[2,[0]],[2,[{"at":{"x":1,"y":2}}]],[2,[]]]}`)
    else panic("it's a logbook")
  expect book.buoys.get(2) == [Buoy { at: sea.Point(1, 2) }]
}

test "text that isn't a JSON object isn't a logbook" {
  expect read_logbook(each("", "whale", "null", "[1,2]", `{"solved":[1,2`)) is none
}

test "saved buoys count as helped unless their record of help is sound, and says that they weren't" {
  (record, was_helped) = each(
    (`,"helped":[[2,false]]`, false),
    (`,"helped":[7,[2,false]]`, false),
    ("", true),
    (`,"helped":null`, true),
    (`,"helped":[[2,null]]`, true),
    (`,"helped":[[2]]`, true),
    (`,"helped":[[3,false]]`, true),
    (`,"helped":[[2,false],[2,true]]`, true),
    (`,"helped":[[2,true],[2,false]]`, true),
    (`,"helped":[[2,true]],"helped":[[2,false]]`, true),
  )
  book = read_logbook(`{"buoys":[[2,[]]]` + record + `}`) else panic("it's a logbook")
  expect book.is_helped(2) == was_helped and not book.is_helped(1)
}

test "a helped puzzle stays helped when its buoys are damaged" {
  expect read_logbook(`{"buoys":[[2,[0]]],"helped":[[2,true]]}`)?.is_helped(2) == true
}

test "an older logbook has nothing kept" {
  book = read_logbook(`{"last_opened":2,"solved":[1],"buoys":[[2,[]]],"helped":[],"starred":[1]}`)
    else panic("it's a logbook")
  expect book.kept.is_empty() and book.starred == [1]
}

test "a kept set counts as helped if its record of help is missing or repeated" {
  record = each("", `,"is_helped":true,"is_helped":false`, `,"is_helped":false,"is_helped":true`)
  book = read_logbook(`{"kept":[[2,{"buoys":[{"at":{"x":1,"y":2}}]` + record + `}]]}`)
    else panic("it's a logbook")
  expect book.kept.get(2) == Kept { buoys: [Buoy { at: sea.Point(1, 2) }], is_helped: true }
}

test "of two kept sets for one puzzle, the first that can be read is used" {
  book = read_logbook(
    `{"kept":[[2,{"buoys":[0]}],[2,{"buoys":[],"is_helped":false}],[2,{"buoys":[],"is_helped":true}]]}`
  ) else panic("it's a logbook")
  expect book.kept.get(2) == Kept { buoys: [], is_helped: false }
}

test "a saved buoy whose settings are missing gets their defaults, and isn't helped for that" {
  tab = open_logbook(
    `{"buoys":[[1,[{"at":{"x":130,"y":152},"delay":0,"volume":70,"rests":0},`
      + `{"at":{"x":130,"y":208}}]]],"helped":[[1,false]]}`
  )
  expect readings(tab) == ["0.00 ms", "70%", "0.00 ms", "100%"] and not playing.says_helped(tab)
}

test "a kept buoy's misspelled setting gets its default" {
  book = read_logbook(
    `{"kept":[[2,{"buoys":[{"at":{"x":1,"y":2},"dalay":41}],"is_helped":false}]]}`
  ) else panic("it's a logbook")
  expect book.kept.get(2) == Kept { buoys: [Buoy { at: sea.Point(1, 2) }], is_helped: false }
}
