import ./sea { Point }

// None of these can be read as any part of a logbook, though some look like a puzzle's number.
table Rubbish   | text: Str {
  null          | `null`
  truth         | `true`
  quoted        | `"3"`
  fraction      | `2.5`
  huge          | `1e999`
  nested        | `[[4]]`
  object        | `{"5":5}`
  repeated_name | `{"x":1,"x":2}`
}

fn written<T: Json>(value: T, damage: Rubbish?) -> Text {
  if damage is some(rubbish) { rubbish.text } else { json.encode(value) }
}

fn listed(items: [Text], damage: Rubbish? = none) -> Text {
  if damage is some(rubbish) { rubbish.text } else { "[{items.join(",")}]" }
}

table Setting | most: Int {
  x           | 720
  y           | 360
  delay       | 160
  volume      | 100
  rests       | 2
}

type BadValue = too_low | too_high | rubbish(Rubbish)

// Where a puzzle's entry is damaged. A bad buoy goes among the good ones.
type Damage =
  | entry(Rubbish)
  | number(Rubbish)
  | list(Rubbish)
  | buoy(place: u8, Rubbish)
  | setting(place: u8, Setting, BadValue)

fn bad_buoy(setting: Setting, bad: BadValue) -> Text {
  value: Text = match bad {
    :too_low => "-1"
    :too_high => "{setting.most + 1}"
    :rubbish(rubbish) => rubbish.text
  }

  good = `{"at":{"x":1,"y":1},"delay":1,"volume":1,"rests":1}`
  good.replace("\"{setting.name}\":1", "\"{setting.name}\":{value}")
}

// `around` writes whatever holds the list of buoys.
fn written_entry(number: Int, buoys: [Buoy], damage: Damage?, around: fn(Str) -> Text) -> Text {
  var items = buoys.map(buoy => json.encode(buoy))
  match damage {
    none => {}
    some(:entry(rubbish)) => return rubbish.text
    some(:number(rubbish)) => return listed([rubbish.text, around(listed(items))])
    some(:list(rubbish)) => return listed(["{number}", around(rubbish.text)])
    some(:buoy(place, rubbish)) => items.insert(Int(place) % (items.size + 1), rubbish.text)
    some(:setting(place, setting, bad)) =>
      items.insert(Int(place) % (items.size + 1), bad_buoy(setting, bad))
  }

  listed(["{number}", around(listed(items))])
}

fn written_set(number: Int, set: Kept, damage: Damage?, help_damage: Rubbish?) -> Text {
  help = written(set.is_helped, help_damage)
  written_entry(
    number,
    set.buoys,
    damage,
    list => `{"buoys":` + list + `,"is_helped":` + help + `}`,
  )
}

type HelpDamage = entry(Rubbish) | number(Rubbish) | answer(Rubbish)

fn written_help(number: Int, was_helped: Bool, damage: HelpDamage?) -> Text {
  match damage {
    none => listed(["{number}", "{was_helped}"])
    some(:entry(rubbish)) => rubbish.text
    some(:number(rubbish)) => listed([rubbish.text, "{was_helped}"])

    // `true` is a sound answer here, so 0 stands in for it.
    some(:answer(:truth)) => listed(["{number}", "0"])
    some(:answer(rubbish)) => listed(["{number}", rubbish.text])
  }
}

test "whatever is damaged, just the sound parts of a logbook are read, and saved again" (
  last_opened: (Int, Rubbish?),
  wins: List<(Int, Rubbish?)>,
  all_wins: Rubbish?,
  entries: Map<Int, (List<Buoy>, Damage?)>,
  all_entries: Rubbish?,
  help: Map<Int, (Bool, HelpDamage?)>,
  all_help: Rubbish?,
  stars: List<(Int, Rubbish?)>,
  all_stars: Rubbish?,
  sets: Map<Int, (Kept, Damage?, Rubbish?)>,
  all_sets: Rubbish?,
) {
  var sound = Logbook {}
  if last_opened.1 is none { sound.last_opened = last_opened.0 }
  for (number, damage) in wins {
    if damage is none and all_wins is none { sound.solved.push(number) }
  }

  for number, (buoys, damage) in entries {
    if damage is none and all_entries is none { sound.buoys[number] = buoys }
  }

  for number, (was_helped, damage) in help {
    if damage is none and all_help is none { sound.helped[number] = was_helped }
  }

  for (number, damage) in stars {
    if damage is none and all_stars is none { sound.starred.push(number) }
  }

  for number, (set, damage, help_damage) in sets {
    if damage is none and all_sets is none {
      sound.kept[number] = Kept { ..set, is_helped: set.is_helped or help_damage is not none }
    }
  }

  text = `{"last_opened":`
    + written(last_opened.0, last_opened.1)
    + `,"solved":`
    + listed(wins.map(win => written(win.0, win.1)), damage: all_wins)
    + `,"buoys":`
    + listed(
      entries.map((number, it) => written_entry(number, it.0, it.1, list => list)),
      damage: all_entries,
    )
    + `,"helped":`
    + listed(help.map((number, it) => written_help(number, it.0, it.1)), damage: all_help)
    + `,"starred":`
    + listed(stars.map(star => written(star.0, star.1)), damage: all_stars)
    + `,"kept":`
    + listed(sets.map((number, it) => written_set(number, it.0, it.1, it.2)), damage: all_sets)
    + `}`
  expect (read_logbook(text) else Logbook {}) == sound
  expect read_logbook(json.encode(sound)) == sound
}

test "a repeated puzzle or name, or deep nesting, costs no win" {
  deep = "[".repeat(5000) + "]".repeat(5000)
  rest = each(
    `"buoys":[[2,[]],[2,[]]]`,
    `"buoys":[],"buoys":[]`,
    `"buoys":` + deep,
    `"last_opened":` + deep,
    `"kept":[],"kept":[]`,
    `"kept":` + deep,
  )
  expect read_logbook(`{"solved":[1,2],` + rest + `}`)?.solved == [1, 2]
}

test "of two sets of buoys for one puzzle, the first that can be read is used" {
  book = read_logbook(`{"buoys":[[2,[0]],[2,[{"at":{"x":1,"y":2}}]],[2,[]]]}`)
    else panic("it's a logbook")
  expect book.buoys.get(2) == [Buoy { at: Point(1, 2) }]
}

test "text that isn't a JSON object isn't a logbook" {
  expect read_logbook(each("", "whale", "null", "[1,2]", `{"solved":[1,2`)) is none
}

test "saved buoys count as helped unless their record of help is sound, and says that they weren't" {
  (record, was_helped) = each(
    (`,"helped":[[2,false]]`, false),
    (`,"helped":[7,[2,false]]`, false),
    ("", true),
    (`,"helped":null`, true),
    (`,"helped":[[2,null]]`, true),
    (`,"helped":[[2]]`, true),
    (`,"helped":[[3,false]]`, true),
    (`,"helped":[[2,false],[2,true]]`, true),
    (`,"helped":[[2,true],[2,false]]`, true),
    (`,"helped":[[2,true]],"helped":[[2,false]]`, true),
  )
  book = read_logbook(`{"buoys":[[2,[]]]` + record + `}`) else panic("it's a logbook")
  expect book.is_helped(2) == was_helped and not book.is_helped(1)
}

test "a helped puzzle stays helped when its buoys are damaged" {
  expect read_logbook(`{"buoys":[[2,[0]]],"helped":[[2,true]]}`)?.is_helped(2) == true
}

test "an older logbook has nothing kept" {
  book = read_logbook(`{"last_opened":2,"solved":[1],"buoys":[[2,[]]],"helped":[],"starred":[1]}`)
    else panic("it's a logbook")
  expect book.kept.is_empty() and book.starred == [1]
}

test "a kept set counts as helped if its record of help is missing or repeated" {
  record = each("", `,"is_helped":true,"is_helped":false`, `,"is_helped":false,"is_helped":true`)
  book = read_logbook(`{"kept":[[2,{"buoys":[{"at":{"x":1,"y":2}}]` + record + `}]]}`)
    else panic("it's a logbook")
  expect book.kept.get(2) == Kept { buoys: [Buoy { at: Point(1, 2) }], is_helped: true }
}

test "of two kept sets for one puzzle, the first that can be read is used" {
  book = read_logbook(
    `{"kept":[[2,{"buoys":[0]}],[2,{"buoys":[],"is_helped":false}],[2,{"buoys":[],"is_helped":true}]]}`
  ) else panic("it's a logbook")
  expect book.kept.get(2) == Kept { buoys: [], is_helped: false }
}

test "a kept buoy's misspelled setting gets its default" {
  book = read_logbook(
    `{"kept":[[2,{"buoys":[{"at":{"x":1,"y":2},"dalay":41}],"is_helped":false}]]}`
  ) else panic("it's a logbook")
  expect book.kept.get(2) == Kept { buoys: [Buoy { at: Point(1, 2) }], is_helped: false }
}
