// The scorecard, and the certificate that repeats it at the end of each day.
import fields
import extra/data_table
import widgets/dialog
import ./game
import ./practice_room { PracticeButton }
import ./rules/fault { Kind, sizes }
import ./rules/logbook { Job, Logbook, jobs_per_day, rank, sharpness }

pub view Scorecard() {
  <section class="scorecard" aria-label="Scorecard">
    <header>
      <h2>"Scorecard"</h2>
      <span class="progress">
        "Day {game.day}, job {game.job_index % jobs_per_day + 1} of {jobs_per_day}"
      </span>
    </header>
    <Lamps/>
    <Scores/>
    if not game.book.jobs.is_empty() {
      <footer>
        <span class="rank">{rank(game.book.points())}</span>
        <button class="ghost small" on.click={await ask_to_start_over()}>"Start over"</button>
      </footer>
    }
  </section>
}

fn ask_to_start_over() {
  detail = "Your scorecard will be wiped, and the faults will be large again."
  if await dialog.confirm("Start over?", detail: detail, accept: "Wipe it", is_destructive: true) {
    game.start_over()
  }
}

pub view Certificate() {
  live noticed = game.today.count(job => job.was_noticed)
  live seamless = game.today.count(job => job.was_seamless)

  <dialog.Dialog aria-label="Closing time" on.close={game.next_job()}>
    <div class="certificate">
      <small>"Closing time, day {game.day}. Your rank is"</small>
      <h2>{rank(game.book.points())}</h2>
      <p>
        "Today you spotted {@noticed} of {jobs_per_day} faults at the first pick, "
        "and made {@seamless.with_noun("seamless repair", "seamless repairs")}."
      </p>
      <Lamps/>
      <small class="legend">"A gold rim means spotted, and a green screen means seamless."</small>
      <Scores/>
      <PracticeButton/>
      <button class="primary" autofocus on.click={game.next_job()}>"Open up tomorrow"</button>
    </div>
  </dialog.Dialog>
}

// There's a lamp for each of the day's jobs. Its rim is for spotting, and its middle for repairing.
view Lamps() {
  <div class="lamps">
    for i in 0..jobs_per_day {
      if game.today.get(i) is some(job) {
        words = "Job {i + 1}: {summary(job)}"
        <i
          role="img"
          tabindex="0"
          aria-label={words}
          data-tip={words}
          class.noticed={job.was_noticed}
          class.seamless={job.was_seamless}
        ></i>
      } else {
        <i class="unlit"></i>
      }
    }
  </div>
}

fn summary(job: Job) -> Text {
  spotting = if job.was_noticed { "spotted" } else { "missed" }
  "{job.kind.amount(job.size)}, {spotting}, {if job.was_seamless { "seamless" } else { "seam left" }}"
}

data Score { kind: Text, smallest: Text, spotted: Text, sharpness: Int }
Score is fields.Fields

fn score(book: Logbook, kind: Kind) -> Score {
  (jobs, smallest) = (book.of_kind(kind), book.smallest_noticed(kind))
  Score {
    kind: kind.label,
    smallest: smallest.map(size => kind.amount(size)) else "none yet",
    spotted: "{jobs.count(job => job.was_noticed)} of {jobs.size}",
    sharpness: smallest.map(size => sharpness(size)) else 0,
  }
}

view Scores() {
  live columns = [
    data_table.column("kind", "Fault", sortable: false),
    data_table.column("smallest", "Smallest noticed", sortable: false),
    data_table.column("spotted", "Spotted", sortable: false, numeric: true),
  ]
  live scores =
    data_table.table(Kind.all.map(kind => score(game.book, kind)), row => row.kind, @columns)

  <data_table.Table table={@scores} label="The smallest fault noticed, of each kind" cards={false}>
    view cell(row, field) {
      if field == "smallest" {
        <span class="gauge" style.background-size="{row.sharpness * 100 / sizes.size}% 100%">
          {row.smallest}
        </span>
      } else {
        "{@scores.cell_text(row, field)}"
      }
    }
  </data_table.Table>
}
