import test_tabs { css, wait }
import ./helpers { chalk_words, heading, open_shop, switches }

with test_tabs

const both_off: List<Text> = ["Put the frames back", "Chalk the lines"]
const both_on: List<Text> = ["Put the frames back*", "Chalk the lines*"]

test "a job's switches come after its melt, change no score, and are off after a reload" {
  set_time_limit(120s)
  tab = open_shop()
  for step in ["Set 13", "Melt the frames"] {
    expect switches(tab).is_empty()
    tab.click(step)
  }

  expect switches(tab) == both_off and chalk_words(tab) == ""
  saved = tab.stored(:local, "logbook")
  for label in both_off { tab.press_in(label, "space") }
  expect switches(tab) == both_on and chalk_words(tab) == "Follow the chalk to Sets 7, 11 and 12."
  expect tab.texts(css(".scorecard td"))[..3] == ["Position", "30 px", "1 of 1"]
  expect tab.stored(:local, "logbook") == saved

  tab.click("Play")
  wait(12s)
  expect chalk_words(tab) == ""
  tab.click("Pause")
  expect chalk_words(tab) == "Follow the chalk to Sets 7 and 12."
  tab.reload()
  expect heading(tab) == "There's still a seam" and switches(tab) == both_off
}

test "the switches belong to one tab, and are off for a puzzle that another tab deals" {
  set_time_limit(120s)
  first = open_shop()
  for step in ["Set 13", "Melt the frames"] + both_off { first.click(step) }
  second = open_shop()
  expect switches(second) == both_off and switches(first) == both_on

  second.click("Next job")
  expect first.texts(css(".progress")) == ["Day 1, job 2 of 12"] and switches(first).is_empty()
  for step in ["Show me which", "Melt the frames"] { second.click(step) }
  expect switches(first) == both_off
}

test "starting over switches the chalk off, even though it deals the very same job" {
  set_time_limit(120s)
  tab = open_shop()
  for step in ["Set 13", "Melt the frames"] + both_off { tab.click(step) }
  for step in ["Start over", "Wipe it", "Set 13", "Melt the frames"] { tab.click(step) }
  expect switches(tab) == both_off
}
