import test_tabs { css, open_tab }
import server/scenarios
import ../../src/main { play }

test "a visitor sees an example, with just the changed letters lit" with scenarios, test_tabs {
  play(() => {
    tab = open_tab("/")
    expect tab.texts(css(".flap:first-child")).join("") == "JHONSMYTH"
    expect tab.texts(css(".flap:last-child")).join("") == "JOHNSMITH"
    expect tab.texts(css(".mark-swapped")) == ["H", "O", "O", "H"]
    expect tab.texts(css(".mark-replaced")) == ["Y", "I"]
  })
}
