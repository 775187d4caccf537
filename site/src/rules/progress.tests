import json
import ./fixtures { after }
import ./logbook { Job }
import ./round { Work }

test "a job is in the logbook once, from its melt on" {
  line = Job { kind: :position, size: 30, was_noticed: true, was_seamless: true }
  var progress = after(0, [:melt, :pick(12), :turn(:vertical, -3)])
  expect progress.book().jobs.is_empty()
  for move in [Move.melt, :melt, :center_knobs, :next_job, :melt, :next_job] {
    progress.make(move, 5)
    expect progress.book().jobs == [line]
  }

  expect progress.round.puzzle == next_puzzle(Logbook { jobs: [line] }, 5)
}

test "a move that doesn't suit the stage does nothing" {
  expect after(0, [:pick(13), :pick(-1), :ask_for_hint, :close_shop, :next_job]) == after(0, [])
  expect after(11, [:give_up, :close_shop, :next_job]) == after(11, [:give_up])
  expect after(0, [:give_up, :melt, :ask_for_hint, :close_shop]) == after(0, [:give_up, :melt])
}

test "the way from a day's last job to the next day is through its certificate" {
  var progress = after(each(11, 23), [:give_up, :ask_for_hint, :melt, :next_job])
  expect progress.is_day_over() and progress.round.has_hint and not progress.shows_certificate
  progress.make(:close_shop, 9)
  expect progress.shows_certificate
  book = progress.book()
  progress.make(:next_job, 9)
  expect progress == Progress(book, 9)
}

test "an address's seed takes the place of just a job that isn't begun" {
  fresh = after(0, [])
  expect Progress.open(fresh.saved(), 11, false) == fresh
  expect Progress.open(fresh.saved(), 11, true) == Progress(Logbook {}, 11)
  begun = after(0, [each(Move.pick(0), :pick(12), :give_up)])
  expect Progress.open(begun.saved(), 11, true) == begun
}

test "a job comes back from the largest seed that an address can give, and the smallest" {
  progress = Progress(Logbook {}, each(Int.max_value(), Int.min_value()))
  back = saved.read(json.encode(progress.saved())) else panic("it was just written")
  expect Progress.open(back, 9, false) == progress
}

test "a job that real play couldn't have saved gives way to a fresh one, and the logbook is kept" {
  Saved { jobs, in_hand } = after(3, [:give_up, :melt]).saved()
  real = in_hand else panic("a job is always saved")
  untouched = Work { cleared: [], finding: none, dials: [0; 5], is_melted: false }
  docket = each(
    // The logbook doesn't end with this job.
    Docket { ..real, number: 2 },
    Docket { ..real, number: 4 },
    Docket { ..real, number: 5 },
    Docket { ..real, work: Work { ..real.work, finding: :first_pick } },
    // It's in the logbook already, and could be melted again.
    Docket { ..real, work: Work { ..real.work, is_melted: false } },
    // A certificate comes after the twelfth job, and a hint after the search.
    Docket { ..real, is_closed: true },
    Docket { ..real, number: 4, work: untouched, has_hint: true },
    Docket { ..real, number: 4, work: Work { ..untouched, cleared: [13] } },
  )

  expect Progress.open(Saved { jobs, in_hand: docket }, 5, false) == Progress(Logbook { jobs }, 5)
}

// A pick is counted from the faulty set, so that small numbers often find it.
type Step = pick(after: u8) | make(Move) | finish_stage | hear | reload
type Steps = List<(Bool, Step)> where it.size <= 40

fn move_for(step: Step, seen: Progress) -> Move? {
  match step {
    :pick(further) => :pick((seen.round.puzzle.culprit + Int(further)) % 13)
    :make(:turn(knob, clicks)) => :turn(knob, clicks % 20)
    :make(move) => move
    :finish_stage => match seen.round.phase {
      :searching => :give_up
      :tuning => :melt
      :revealed => if seen.is_day_over() and not seen.shows_certificate {
        :close_shop
      } else {
        :next_job
      }
    }
    else => none
  }
}

test "tabs that miss each other's moves play as one player would, who never saves" (steps: Steps) {
  set_time_limit(120s)
  var player = after(10, [])
  var tabs = [copy player, copy player], text = json.encode(player.saved())
  for (is_second, step) in steps {
    tab = if is_second { 1 } else { 0 }
    move = move_for(step, tabs[tab])
    if move is some(made) and tabs[tab].round.puzzle == player.round.puzzle {
      player.make(made, tab)
    }

    var stored = saved.read(text) else panic("it was just written")
    tabs[tab] = if step is :reload {
      Progress.open(stored, tab, false)
    } else {
      tabs[tab].catch_up(edit stored, tab, move: move)
    }

    expect tabs[tab] == player and stored.jobs == player.book().jobs
    text = json.encode(stored)
  }
}

// This was saved when the seed's fault was in Set 7, and Set 10 was a wrong pick.
test "a job that was saved under other rules of evidence gives way, and its score is kept" {
  line = Job { kind: :position, size: 30, was_noticed: false, was_seamless: true }
  work = Work { cleared: [9], finding: :later_pick, dials: [-5, 0, 0, 0, 0], is_melted: true }
  docket = Docket { number: 0, seed: 120, work, has_hint: false, is_closed: false }
  expect next_puzzle(Logbook {}, 120).culprit == 9
  expect Progress.open(Saved { jobs: [line], in_hand: docket }, 120, false)
    == Progress(Logbook { jobs: [line] }, 120)
}
