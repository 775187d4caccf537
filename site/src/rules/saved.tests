const line = `{"kind":"tilt","size":8,"was_noticed":true,"was_seamless":false}`
const jobs: List<Job> = [Job { kind: :tilt, size: 8, was_noticed: true, was_seamless: false }]

test "a logbook that was saved without a job in hand opens" {
  expect read(`{"jobs":[` + line + "]}") == some(Saved { jobs })
}

test "wherever the saved job is cut short or garbled, the logbook is still read" {
  work = Work { cleared: [3], finding: :later_pick, dials: [0, -1, 1, 0, 0], is_melted: false }
  docket = Docket { number: 1, seed: 9, work, has_hint: true, is_closed: false }
  text = json.encode(Saved { jobs, in_hand: docket })
  expect read(text) == some(Saved { jobs, in_hand: docket })
  for at in json.encode(Saved { jobs }).size + `"in_hand":`.size..text.size {
    expect read(text[..at]) == some(Saved { jobs })
    expect read("{text[..at]}#{text[at + 1..]}")?.jobs == some(jobs)
  }

  expect read(`{"in_hand":7,"jobs":[` + line + "]}") == some(Saved { jobs })
}

test "a damaged logbook isn't taken for an empty one" {
  expect read(each("", "\{", `{"jobs":7}`, `{"jobs":[{"kind":"hum"}],"in_hand":null}`)) is none
}
