import test_tabs { BrowserTab, css, wait }
import ./helpers {
  chalk_words, click_all, film_time, heading, open_shop, progress, stored_text, switches,
}

with test_tabs

const both_off: List<Text> = ["Put the frames back", "Chalk the lines"]
const both_on: List<Text> = ["Put the frames back*", "Chalk the lines*"]

test "a job's switches come after its melt, change no score, and are off after a reload" {
  set_time_limit(120s)
  tab = open_shop()
  for step in ["Set 13", "Melt the frames"] {
    expect switches(tab).is_empty()
    tab.click(step)
  }

  expect switches(tab) == both_off and chalk_words(tab) == ""
  saved = stored_text(tab)
  for label in both_off { tab.press_in(label, "space") }
  expect switches(tab) == both_on and chalk_words(tab) == "Follow the chalk to Sets 7, 11 and 12."
  expect tab.texts(css(".scorecard td"))[..3] == ["Position", "30 px", "1 of 1"]
  expect stored_text(tab) == saved

  tab.click("Play")
  wait(12s)
  expect chalk_words(tab) == ""
  tab.click("Pause")
  expect chalk_words(tab) == "Follow the chalk to Sets 7 and 12."
  tab.reload()
  expect heading(tab) == "There's still a seam" and switches(tab) == both_off
}

test "the switches belong to one tab, and are off for a puzzle that another tab deals" {
  set_time_limit(120s)
  first = open_shop()
  click_all(first, ["Set 13", "Melt the frames"] + both_off)
  second = open_shop()
  expect switches(second) == both_off and switches(first) == both_on

  second.click("Next job")
  expect progress(first) == "Day 1, job 2 of 12" and switches(first).is_empty()
  click_all(second, ["Show me which", "Melt the frames"])
  expect switches(first) == both_off
}

test "starting over switches the chalk off, even though it deals the very same job" {
  set_time_limit(120s)
  tab = open_shop()
  click_all(tab, ["Set 13", "Melt the frames"] + both_off)
  click_all(tab, ["Start over", "Wipe it", "Set 13", "Melt the frames"])
  expect switches(tab) == both_off
}

test "at seed 77, the bench says what each of the first four jobs was, and where its chalk leads" {
  set_time_limit(120s)
  tab = open_shop(seed: 77)
  for (channel, set, fault, named) in [
    ("The High Seas", 7, "18.0% too large", "10 and 12"),
    ("Rocket Patrol", 10, "12.0° counterclockwise", "8, 9, 11 and 12"),
    ("Up and Away", 12, "750 ms late", "11 and 13"),
    ("A Night at the Fair", 4, "30 px too far right", "5, 6, 8 and 9"),
  ] {
    expect tab.name_of(css("canvas")) == "{channel}, playing across a heap of televisions"
    expect film_time(tab) == "0.00 s"
    place = tab.attribute(css(".over:has([aria-label='Set {set}'])"), "style")
    tab.click("Show me which")
    expect tab.attribute(css(".over:has(.brackets)"), "style") == place and place is not none
    click_all(tab, ["Melt the frames", "Chalk the lines"])
    expect tab.texts(css(".reading:first-child > *")) == ["As found", fault]
    expect chalk_words(tab) == "Follow the chalk to Sets {named}."
    tab.click("Next job")
  }
}

fn shown_reading(tab: BrowserTab) -> Text {
  tab.texts(css(".reading[aria-pressed=true] small")).join("|")
}

test "a look at the fault as found belongs to its tab, and ends with a change of room or a reload" {
  set_time_limit(120s)
  (first, second) = (open_shop(), open_shop())
  as_found = css(".reading:first-child")
  click_all(first, ["Set 13", "Melt the frames"])
  first.click(as_found)
  expect shown_reading(first) == "As found" and shown_reading(second) == "Your repair"
  click_all(first, ["Practice", "Back to the shop"])
  expect shown_reading(first) == "Your repair"
  first.click(as_found)
  expect shown_reading(first) == "As found"
  first.reload()
  expect shown_reading(first) == "Your repair"
}
