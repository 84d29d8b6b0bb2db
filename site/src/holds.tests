import test_tabs { role }
import ./playing {
  ask_for_solution, buoys_shown, miss_start_over, open_puzzle, open_solution, point, readings,
  says_helped, sing_for_prize, thumb_at,
}

with test_tabs

test "a drag that outlasts another tab's Start over brings the help back with its buoy" {
  set_time_limit(120s)
  (one, other) = (open_solution(5), open_puzzle(5))
  point(one, 169.0, 143.0)
  one.pointer_down()
  other.click("Start over")
  expect not says_helped(one)
  point(one, 170.0, 143.0)
  expect one.attribute("Buoy A", "transform") == "translate(170 143)" and says_helped(one)
}

test "a slider that's held through Start over brings the help back with the solution's delay" {
  set_time_limit(120s)
  tab = open_puzzle(1, device: :laptop)
  ask_for_solution(tab)
  thumb = thumb_at(tab, "Delay of B", 41, 160)
  tab.point_at("Delay of B", thumb, 12.0)
  tab.pointer_down()
  tab.press_in("Start over", "enter")
  expect readings(tab)[2] == "0.80 ms"
  tab.point_at("Delay of B", thumb, 13.0)
  tab.pointer_up()
  expect readings(tab)[2] == "2.05 ms" and says_helped(tab)
  expect sing_for_prize(tab) == "A helped win, with no star."

  tab.click("Start over")
  tab.point_at("Delay of B", thumb_at(tab, "Delay of B", 16, 160), 12.0)
  tab.pointer_down()
  tab.point_at("Delay of B", thumb, 12.0)
  tab.pointer_up()
  expect readings(tab)[2] == "2.05 ms" and sing_for_prize(tab) == "That earns a star!"
}

type Holder = mouse | resting_finger | sliding_finger
type Restart = by_keys | in_another_tab | before_a_round_trip

test "nothing that's held through Start over can bring a given value back without its help" {
  set_time_limit(240s)
  (slider, most) = each(("Delay of B", 160), ("Volume of B", 100), ("Rest of A", 2))
  (tab, other) = (open_puzzle(8, device: :laptop), open_puzzle(8, device: :laptop))
  (first, start_over) = (buoys_shown(tab), role(:button, "Start over"))
  for holder in Holder.all {
    for restart in Restart.all {
      // Puzzle 8's solution leaves A's rest alone, so that's set under cover of the help.
      ask_for_solution(tab)
      tab.type("Rest of A", "1")
      given = tab.value(slider).to_int() else panic("a slider holds a number")
      thumb = thumb_at(tab, slider, given, most)
      match holder {
        :mouse => {
          tab.point_at(slider, thumb, 12.0)
          tab.pointer_down()
        }
        :resting_finger => tab.finger_down(slider, thumb + 2.0, 12.0)
        :sliding_finger => {
          tab.finger_down(slider, thumb - 30.0, 12.0)
          tab.finger_move(slider, thumb, 12.0)
        }
      }

      if restart == :in_another_tab {
        other.click(start_over)
      } else {
        tab.press_in(start_over, "enter")
      }

      if restart == :before_a_round_trip {
        for puzzle in ["Puzzle 9", "Puzzle 8"] { tab.press_in(puzzle, "enter") }
      }

      expect buoys_shown(tab) == first and not says_helped(tab)
      if holder == :mouse {
        tab.point_at(slider, thumb, 13.0)
        tab.pointer_up()
      } else {
        if holder == :sliding_finger { tab.finger_move(slider, thumb, 14.0) }
        tab.finger_up()
      }

      for it in [tab, other] { expect says_helped(it) == (buoys_shown(it) != first) }
      expect tab.value(slider) == other.value(slider)

      // Once it's let go, the player's own changes are free again.
      tab.press_in(start_over, "enter")
      tab.press_in("Delay of B", "right")
      expect buoys_shown(tab) != first and not says_helped(tab)
    }
  }
}

test "a held slider does nothing to the next puzzle" {
  set_time_limit(120s)
  tab = open_puzzle(1, device: :laptop)
  ask_for_solution(tab)
  tab.point_at("Delay of B", 60.0, 12.0)
  tab.pointer_down()
  tab.press_in("Puzzle 3", "enter")
  tab.point_at("Delay of B", 80.0, 12.0)
  expect tab.is_disabled("Undo")
  tab.press_in("Delay of A", "right")
  expect not tab.is_disabled("Undo") and not says_helped(tab)
}

test "a held buoy or slider brings its help back only with a change of its own kind" {
  set_time_limit(120s)
  tab = open_puzzle(1, device: :laptop)
  for (held, nudged, is_helped) in [
    ("Buoy B", "Delay of A", false),
    ("Buoy B", "Buoy A", false),
    ("Delay of B", "Buoy A", false),
    ("Delay of B", "Delay of A", true),
  ] {
    ask_for_solution(tab)
    tab.hover(held)
    tab.pointer_down()
    tab.press_in(role(:button, "Start over"), "enter")
    first = buoys_shown(tab)
    tab.press_in(nudged, "right")
    expect buoys_shown(tab) != first and says_helped(tab) == is_helped
    tab.pointer_up()
  }
}

test "a tab that has missed Start over can't step from a given value without its help" {
  set_time_limit(120s)
  tab = open_puzzle(1, device: :laptop)
  for is_by_key in [false, true] {
    ask_for_solution(tab)
    miss_start_over(tab, 1)
    if is_by_key { tab.press_in("Delay of B", "left") } else { tab.click("Delay of B, less") }
    expect readings(tab)[2] == "2.00 ms" and says_helped(tab)
  }
}

test "a buoy that an unheard Start over took away brings its help back only if it was held" {
  set_time_limit(120s)
  is_held = each(false, true)
  tab = open_puzzle(2, device: :laptop)
  ask_for_solution(tab)
  tab.hover("Buoy B")
  if is_held { tab.pointer_down() }
  miss_start_over(tab, 2)
  if is_held { point(tab, 140.0, 180.0) } else { tab.press_in("Buoy B", "right") }
  expect buoys_shown(tab) == ["translate(140 200) 0.00 ms 100%"] and says_helped(tab) == is_held
}
