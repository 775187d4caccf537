fn job(kind: Kind, size: Grains, was_noticed: Bool) -> Job {
  Job { kind, size, was_noticed, was_seamless: true }
}

test "a fault that was missed isn't on the scorecard, however small and well repaired" {
  book = Logbook {
    jobs: [job(:tilt, 16, true), job(:tilt, 8, false), job(:tilt, 20, true), job(:scale, 4, false)],
  }

  expect book.smallest_noticed(:tilt) == some(16)
  expect book.smallest_noticed(:scale) is none and book.smallest_noticed(:timing) is none
  expect book.points() == 4
}

fn sizes_dealt(noticed: [Bool]) -> List<Grains> {
  var book = Logbook {}
  for was_noticed in noticed {
    book.jobs.push(job(:tilt, book.next_size(:tilt), was_noticed))
  }

  expect book.next_size(:scale) == 30
  book.jobs.map(done => done.size)
}

test "faults shrink as they're noticed and grow as they're missed, within the sizes that there are" {
  expect sizes_dealt([true, true, false, true, true]) == [30, 16, 8, 12, 6]
  expect sizes_dealt([true; 7]) == [30, 16, 8, 4, 2, 2, 2]
  expect sizes_dealt([false; 3]) == [30, 40, 40]
}

// Finds the next size by the sizes' own values, without the list's positions.
fn size_after(size: Grains, was_noticed: Bool) -> Grains {
  if was_noticed {
    match size {
      40 => 20
      30 => 16
      20 => 12
      16 => 8
      12 => 6
      8 => 4
      6 => 3
      else => 2
    }
  } else {
    match size {
      2 => 3
      3 => 4
      4 => 6
      6 => 8
      8 => 12
      12 => 16
      16 => 20
      20 => 30
      else => 40
    }
  }
}

test "a job changes the next size of its own kind alone, however its repair went" (
  jobs: List<Job>,
) {
  var book = Logbook {}, wanted: [Grains; 4] = [30; 4]
  for done in jobs {
    book.jobs.push(done)
    wanted[Int(done.kind)] = size_after(wanted[Int(done.kind)], done.was_noticed)
    for kind in Kind.all { expect book.next_size(kind) == wanted[Int(kind)] }
  }
}

test "a day has three jobs of each kind, and a perfect first day makes an engineer" (
  choices: [u8; 12],
) {
  var book = Logbook {}
  for choice in choices {
    due = book.kinds_due()
    kind = due[Int(choice) % due.size]
    book.jobs.push(job(kind, book.next_size(kind), true))
  }

  expect Kind.all.all(kind => book.of_kind(kind).size == 3)
  expect book.points() == 24 and rank(24) == "Service engineer"
}

test "noticing the smallest fault of every kind earns the top rank" {
  book = Logbook { jobs: Kind.all.map(kind => job(kind, 2, true)) }
  expect book.points() == 40 and rank(40) == "Human test card"
}
