// The buttons that step through a paused film, with its time between them.
import icons { Icon }
import ./game

pub view Stepper() {
  <div class="stepper" role="group" aria-label="Paused film">
    <button on.click={game.step(:back)}><Icon name={icons.step_back}/>"Step back"</button>
    <span role="status">{game.playhead.label()}</span>
    <button on.click={game.step(:on)}>"Step on"<Icon name={icons.step_forward}/></button>
  </div>
}
