import test_tabs { css }
import ../pages { enter, open_setup }

with test_tabs

test "names can't be blank or repeated" {
  tab = open_setup()
  enter(tab, "New lawyer", " BRUNO ")
  expect tab.is_visible("There’s already one named BRUNO.") and tab.count(css(".lawyer")) == 3
  enter(tab, "New lawyer", "Diego")
  expect tab.count(css(".lawyer")) == 4 and tab.value("New lawyer") == ""
  enter(tab, "Name of Ana", each(" ", "Carla"))
  expect tab.value("Name of Ana") == "Ana"
}
