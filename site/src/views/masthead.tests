import test_tabs
import ../playing { just, moored, open_logbook, sing_for_prize, starred }
import ../rules/open_sea
import ../rules/records { Logbook }

with test_tabs

test "Open sea has a star only while the puzzle that earned it is open" {
  set_time_limit(120s)
  book = moored(11, open_sea.numbered(1).solution)
  tab = open_logbook(Logbook { ..book, helped: just(11, false) })
  expect sing_for_prize(tab) == "That earns a star!" and starred(tab) == ["Open sea"]
  tab.click("Open sea, star earned")
  expect tab.is_visible("Open sea 2") and starred(tab) == []
}
