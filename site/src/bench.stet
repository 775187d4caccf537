// The workbench beside the window, which says what to do next and has the tools for it.
import icons { Icon }
import ./game
import ./knob { RotaryKnob }
import ./rules/fault { Knob }
import ./rules/round { Finding, Round, most_picks }

// Each stage's heading takes the focus, since the button that led to it has gone.
pub view Bench() {
  <section class="bench stack" aria-label="Workbench">
    match game.round.finding {
      none => <Searching/>
      some(finding) if game.round.phase == :tuning => <Tuning finding={finding}/>
      some(_) => <Verdict/>
    }
    if game.book.jobs.is_empty() and not game.is_practicing {
      <small class="invitation">
        "New here? "
        <button class="link" on.click={game.deal_practice()}>"Try the practice room first."</button>
      </small>
    }
  </section>
}

view Searching() {
  live picks_left = most_picks - game.round.cleared.size

  <h2 tabindex="-1" autofocus={not game.choice_keeps_focus}>"Which set is wrong?"</h2>
  <p role="status">
    if game.round.cleared.is_empty() {
      "One picture runs across all these screens, but one set is shifted, zoomed, tilted or late. "
      "Follow the lines through the frames, and pick the set that breaks them."
    } else {
      "That one's fine. A faulty set disagrees with all of its neighbors, and not just one. "
      "{@picks_left.with_noun("pick", "picks")} left."
    }
  </p>
  <button on.click={game.give_up()}>"Show me which"</button>
  if game.is_practicing { <ChalkSwitch/> }
}

table headline(finding: Finding) -> Str {
  :first_pick  => "Well spotted!"
  :later_pick  => "That's the one"
  :pointed_out => "It's the marked set"
}

view Tuning(finding: Finding) {
  live needed = game.round.puzzle.fault.knob

  <h2 tabindex="-1" autofocus>{headline(finding)}</h2>
  <p role="status">
    if game.round.has_hint {
      "The manual says to turn {@needed.label}, and to leave the others at 0."
    } else {
      "One knob is out by a few clicks. Turn it until the lines run true through the frames."
    }
  </p>
  <div class="knobs">
    for knob in Knob.all {
      <RotaryKnob
        label={knob.label}
        dial={game.round.dial(knob)}
        is_lit={game.round.has_hint and knob == @needed}
        on.turn={game.turn(knob, value)}
      />
    }
    <div class="tools">
      <button class="small" on.click={game.center_knobs()}>"All to 0"</button>
      <button class="small" on.click={game.ask_for_hint()}>"Hint"</button>
    </div>
  </div>
  if game.is_practicing { <ChalkSwitch/> }
  <button class="primary" on.click={game.melt_frames()}>"Melt the frames"</button>
}

view Verdict() {
  <h2 tabindex="-1" autofocus class.seamless={game.round.is_seamless()}>
    if game.round.is_seamless() { "Seamless!" } else { "There's still a seam" }
  </h2>
  <div class="comparison" role="group" aria-label="Picture to show">
    <Reading label="As found" round={game.round.as_found()} is_original={true}/>
    <Reading label="Your repair" round={game.round} is_original={false}/>
  </div>
  <Switch
    label="Put the frames back"
    is_on={game.are_frames_back}
    on.flip={game.switch_frames(value)}
  />
  <ChalkSwitch/>
  <button class="primary" on.click={move_on(event)}>
    if game.is_practicing {
      "Another one"
    } else if game.is_day_over {
      "Close the shop"
    } else {
      "Next job"
    }
  </button>
}

// This button can appear where "Melt the frames" was, so a double click there would skip the melt.
fn move_on(event: PointerEvent) {
  if event.click_count > 1 { return }
  if game.is_practicing {
    game.deal_practice()
  } else if game.is_day_over {
    game.close_shop()
  } else {
    game.next_job()
  }
}

// Says what's wrong with one version of the picture, and shows that version when it's pressed.
view Reading(label: Str, round: Round, is_original: Bool) {
  <button
    class="plain reading"
    aria-pressed={game.shows_original == is_original}
    on.click={game.compare(is_original)}
  >
    <small><Icon name={icons.eye}/>{label}</small>
    if round.is_seamless() { <span>"Perfect"</span> }
    for knob in Knob.all {
      error = round.error(round.puzzle.culprit, knob)
      if error != 0 { <span>{knob.describe(error)}</span> }
    }
  </button>
}

view ChalkSwitch() {
  <div class="chalk">
    <Switch label="Chalk the lines" is_on={game.has_chalk} on.flip={game.switch_chalk(value)}/>
    <div role="status">
      if not game.named_sets.is_empty() { "Follow the chalk to Sets {listed(game.named_sets)}." }
    </div>
  </div>
}

// A paused picture has two witnesses or more.
fn listed(sets: [Int]) -> Text {
  var numbers = sets.map(set => "{set + 1}")
  last = numbers.pop() else panic("a paused picture has witnesses")
  "{numbers.join(", ")} and {last}"
}

view Switch(label: Str, is_on: Bool, on.flip: Bool) {
  <label class="switch">
    <input type="checkbox" role="switch" checked={is_on} on.change={on.flip(checked)}/>
    {label}
  </label>
}
