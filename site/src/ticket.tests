import test_tabs { css }
import server/scenarios
import ../../src/helpers { Cast }
import ../../src/main { play }

expect words("FEATHERSTONE/CHRISTOPHER") == ["FEATHERSTONE/", "CHRISTOPHER"]
expect words("O'NEIL JR./ANA-MARIA A.J.") == ["O'NEIL ", "JR./", "ANA-", "MARIA ", "A.", "J."]

test "on a phone, the card breaks no word, and each number is where its name begins"
    with scenarios, test_tabs {
  set_time_limit(2m)
  play(() => {
    cast = Cast()
    party = "Maria Guadalupe/Hernandes, Christopher/Featherstone, Maximilianos.Christophera/Li"
    id = cast.confirmed(party, "Maria Guadalupe/Hernandez")
    screens = [
      (copy cast.al, "/desk/{id}"),
      (copy cast.ann, "/bookings/{id}"),
      (copy cast.ann, "/bookings"),
    ]
    for (reader, address) in screens {
      tab = reader.open_tab(address)
      tab.resize(360, 800)
      expect tab.texts(css(".passenger dd")) == [
        "1 HERNANDES/MARIA GUADALUPE",
        "2 FEATHERSTONE/CHRISTOPHER",
        "3 LI/MAXIMILIANOS.CHRISTOPHERA",
      ]

      one_line = tab.bounding_box(css(".code")).height
      expect tab.bounding_boxes(css(".word")).all(box => box.height < 1.5 * one_line)
      (numbers, firsts) =
        (tab.bounding_boxes(css(".place")), tab.bounding_boxes(css(".word:first-child")))
      for i, number in numbers {
        expect (number.y - firsts[i].y).abs() < one_line / 2.0 and number.x < firsts[i].x
      }

      expect not tab.overflows_horizontally(css("html, .ticket"))
    }
  })
}

test "a word that's wider than a phone still starts beside its number, and stays on the card"
    with scenarios, test_tabs {
  play(() => {
    cast = Cast()
    _ = cast.ask("Jon/{"W".repeat(60)}, Eva/Lee", ", Eve/Lee")
    tab = cast.ann.open_tab("/bookings")
    tab.resize(360, 800)
    (number, word) = (tab.bounding_boxes(css(".place"))[0], tab.bounding_boxes(css(".word"))[0])
    expect (number.y - word.y).abs() < 5.0 and not tab.overflows_horizontally(css("html, .ticket"))
  })
}
