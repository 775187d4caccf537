// The buttons that step through a paused film, with its time between them.
import icons { Icon }
import ./film_clock

pub view Stepper() {
  <div class="stepper" role="group" aria-label="Paused film">
    <button on.click={film_clock.step(:back)}><Icon name={icons.step_back}/>"Step back"</button>
    <span role="status">{film_clock.playhead.label()}</span>
    <button on.click={film_clock.step(:on)}>"Step on"<Icon name={icons.step_forward}/></button>
  </div>
}
