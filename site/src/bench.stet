// The workbench beside the window, which says what to do next and has the tools for it.
import ./game
import ./knob { RotaryKnob }
import ./rules/fault { Knob }
import ./rules/round { Finding, most_picks }

pub view Bench() {
  <section class="bench stack" aria-label="Workbench">
    if game.round.finding is some(finding) { <Tuning finding={finding}/> } else { <Searching/> }
  </section>
}

view Searching() {
  live picks_left = most_picks - game.round.cleared.size

  <h2>"Which set is wrong?"</h2>
  <p role="status">
    if game.round.cleared.is_empty() {
      "One picture runs across all these screens, but one set is shifted, zoomed, tilted or late. "
      "Follow the lines through the frames, and pick the set that breaks them."
    } else {
      "That one's fine. A faulty set disagrees with all of its neighbors, and not just one. "
      "{@picks_left.with_noun("pick", "picks")} left."
    }
  </p>
  <button on.click={game.give_up()}>"Show me which"</button>
}

table headline(finding: Finding) -> Str {
  :first_pick  => "Well spotted!"
  :later_pick  => "That's the one"
  :pointed_out => "It's the marked set"
}

view Tuning(finding: Finding) {
  var shows_hint = false
  live needed = game.round.puzzle.fault.knob

  <h2>{headline(finding)}</h2>
  <p role="status">
    if @shows_hint {
      "The manual says to turn {@needed.label}, and to leave the others at 0."
    } else {
      "One knob is out by a few clicks. Turn it until the lines run true through the frames."
    }
  </p>
  <div class="knobs">
    for knob in Knob.all {
      <RotaryKnob
        label={knob.label}
        dial={game.round.dial(knob)}
        is_lit={@shows_hint and knob == @needed}
        on.turn={game.turn(knob, value)}
      />
    }
    <div class="tools">
      <button class="small" on.click={game.center_knobs()}>"All to 0"</button>
      <button class="small" on.click={@shows_hint = true}>"Hint"</button>
    </div>
  </div>
}
