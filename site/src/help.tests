import test_tabs { css }
import ./driver { goals, knock_out, make_from, open_game }

with test_tabs

test "Help explains the maker, and lists only the keys that work there" {
  tab = make_from("First Light")
  tab.press("?")
  expect tab.is_visible("Making a cave") and tab.has_text(css(".help"), "“Let them fall”")
  expect tab.texts(css(".shortcuts dt")) == ["Undo", "Caves", "Sound on or off", "Help"]
}

test "shortcuts open the help, and do nothing behind it" {
  tab = open_game()
  knock_out(tab, "A")
  tab.press("?")
  expect tab.is_visible("Supports reach two tiles")
  tab.press("r")
  tab.press("escape")
  expect tab.count(css("dialog")) == 0 and goals(tab) == ["0/2", "0/1", "0"]
  tab.press("r")
  expect goals(tab) == ["0/2", "1/1", "1"]
}
