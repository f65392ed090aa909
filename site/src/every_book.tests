// Plays all 144 books through the page. It's in a file of its own because it takes a minute.
import test_tabs { css, open_tab }
import ./helpers { offer }
import ./rules/library { books }

with test_tabs

test "in every book, each count is as offered, and the summation quotes only what was shown" {
  set_time_limit(5m)
  tab = open_tab("/")
  tab.click("The facts")
  var facts = ""
  for section in ["The guests", "The methods", "The motives"] {
    tab.click(section)
    facts.add(tab.screen())
  }

  tab.click("Close")
  for book in books {
    tab.store(:local, "draft", `{"page":1}`)
    var shown = copy facts
    for at, clue in book.clues {
      promised = tab.texts(css("[data-clue={clue.name}] .left b"))
      tab.click(offer(clue.name))
      expect tab.texts(css(".count")) == promised
      expect ["{tab.count(css(".mark.standing"))}"] == promised
      shown.add(tab.texts(css(".note")).join(" "))
      tab.click(if at + 1 < book.clues.size { "Turn the page" } else { "Gather the guests" })
    }

    expect tab.count(css(".leaf .chapter")) == book.clues.size
    expect tab.count(css(".quoted")) > book.clues.size
    for sentence in tab.texts(css(".quoted")) { expect shown.contains(sentence) }
  }
}
