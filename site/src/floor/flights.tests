import test_tabs { becomes_true, css, wait }
import ../pages { open_job }

with test_tabs

test "envelopes fly after a step forward, and are then cleared away" {
  tab = open_job()
  tab.click("Next level")

  // Two trays are filled and five piles fall, one of them with the followed piece.
  expect becomes_true(200ms, () => tab.count(css(".flight")) == 8)
  expect tab.count(css(".flight.followed")) == 1
  wait(2s)
  expect tab.count(css(".flight")) == 0
}

test "a step back calls off the flights" {
  tab = open_job()
  tab.click("Next level")
  tab.click("Back a step")
  wait(200ms)
  expect tab.count(css(".flight")) == 0
}
