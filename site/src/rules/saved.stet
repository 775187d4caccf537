// What the browser keeps. The logbook and the job in hand are saved as one value, so that a melt
// can't be in one of them and not the other.
import json { Json }
import ./logbook { Job, Logbook }
import ./round { Work }

// Without a job in hand, this is written just as a Logbook is.
pub data Saved { jobs: List<Job> = [], in_hand: Docket? = none }
pub Saved is Json

// The puzzle isn't saved. It's dealt again, from the seed and the logbook's first `number` jobs.
// `is_closed` is the saved name for the day's certificate being shown.
pub data Docket { number: Size, seed: Int, work: Work, has_hint: Bool, is_closed: Bool }

// Damage to the job in hand costs only that job, even where it leaves text that isn't JSON.
pub fn read(text: Str) -> Saved? {
  if json.try_decode<Saved>(text) is some(saved) { return saved }
  if json.try_decode<Logbook>(text) is some(book) { return Saved { jobs: book.jobs } }
  (start, some(_)) = text.cut_text(`,"in_hand":`) else return none
  json.try_decode<Saved>(start + "}")
}
