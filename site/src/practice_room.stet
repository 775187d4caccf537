// The way into the practice room, and the choices that stand in for the scorecard there.
import ./channels/channel { Channel }
import ./game
import ./rules/fault { Kind, sizes }
import ./rules/practice { Choices }

pub view PracticeButton() {
  <button class="small" on.click={game.deal_practice()}>"Practice"</button>
}

pub view PracticeChoices() {
  live chosen = game.choices

  <section class="choices" aria-label="What to practice">
    <p>"Nothing in practice is scored or saved."</p>
    <label>
      "Fault"
      <select
        value={@chosen.kind}
        on.change={game.deal_practice(chosen: Choices { ..@chosen, kind: value })}
      >
        for kind in Kind.all {
          <option value={kind.name}>{kind.label}</option>
        }
      </select>
    </label>
    <label>
      "Size"
      <select
        value={@chosen.rung}
        on.change={game.deal_practice(chosen: Choices { ..@chosen, rung: value })}
      >
        for rung, size in sizes key rung {
          <option value="{rung}">{@chosen.kind.amount(size)}</option>
        }
      </select>
    </label>
    <label>
      "Channel"
      <select
        value={@chosen.channel}
        on.change={game.deal_practice(chosen: Choices { ..@chosen, channel: value })}
      >
        for channel in Channel.all {
          <option value={channel.name}>{channel.title}</option>
        }
      </select>
    </label>
    // After the melt, this button is on the bench.
    if game.round.phase != :revealed {
      <button on.click={game.deal_practice()}>"Another one"</button>
    }
  </section>
}
