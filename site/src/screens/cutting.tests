// The question that comes before living emergency cells are cut out.
import json
import test_tabs { BrowserTab, css, open_blank_tab, wait }

import ../audio/speaker { Speaker }
import ../helpers { FakeSpeaker, nights }
import ../rules/harvest
import ../rules/season { Diary, Season }
import ../rules/sound { Sound }

with test_tabs, Speaker = FakeSpeaker {}

const cut = "Cut out the queen cells"

// The saved season, after that many more nights with nothing done.
fn left_alone(tab: BrowserTab, days: Int) -> Season {
  var diary = json.decode<Diary>(tab.stored(:local, "diary") else "")
  diary.moves += nights(days)
  diary.replay()
}

test "on a phone, a second tap at the top of Look inside leaves Clover its cells" {
  set_time_limit(120s)
  tab = open_blank_tab()
  tab.add_touch_screen()
  tab.resize(390, 844)
  tab.store(:local, "diary", json.encode(Diary(5, moves: nights(2))))
  tab.visit("/")
  tab.tap("Listen to Clover")
  tab.scroll_by(css(".almanac"), 0.0, 2000.0)
  look = tab.bounding_box("Look inside")
  (x, y) = (look.width / 2.0, 2.0)
  tab.finger_down("Look inside", x, y)
  tab.finger_up()
  wait(600ms)

  // This fails unless the button has opened under her finger.
  under = tab.bounding_box(cut)
  tab.finger_down(cut, look.x + x - under.x, look.y + y - under.y)
  tab.finger_up()

  mornings = [3, 7, 8, 9, 10].map(day => left_alone(tab, day - 3).hive(:clover).bees)
  expect mornings[0].queen == :in_cells(:living, 1)
  expect mornings.map(bees => Sound.of(bees).voices(:piping)) == [0, 0, 1, 1, 0]
  expect mornings.map(bees => bees.has_queen()) == [false, false, false, false, true]
  expect harvest.jars(left_alone(tab, 24)) == 7
}
