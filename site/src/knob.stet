// A knob that turns in clicks: by dragging, by the arrow keys, or by the buttons under it.
import icons { Icon }
import ./rules/fault { Dial, knob_travel }

const drag_per_click = 16.0
const degrees_per_click = 17

pub view RotaryKnob(label: Str, dial: Dial, is_lit: Bool, on.turn: Int) {
  // The pointer that holds the knob, and how far it has gone since the last click.
  var holder: Int? = none
  var travel = 0.0

  fn grab(event: PointerEvent) {
    if event.button == 0 { (@holder, @travel) = (event.id, 0.0) }
  }

  // Dragging up or to the right turns it clockwise.
  fn drag(event: PointerEvent) {
    if @holder != some(event.id) { return }
    @travel += event.dx - event.dy
    clicks = (@travel / drag_per_click).trunc()
    @travel -= clicks * drag_per_click
    if clicks != 0.0 { on.turn(clicks.to_int_clamped()) }
  }

  fn press(event: KeyEvent) {
    match event.key {
      "ArrowRight" | "ArrowUp" => on.turn(1)
      "ArrowLeft" | "ArrowDown" => on.turn(-1)
      else => return
    }

    event.prevent_default()
  }

  <div class="knob" class.lit={is_lit} class.turned={dial != 0}>
    <div
      class="dial"
      role="slider"
      tabindex="0"
      aria-label={label}
      aria-valuemin={-knob_travel}
      aria-valuemax={knob_travel}
      aria-valuenow={dial}
      on.pointerdown={grab(event)}
      on.pointermove={drag(event)}
      on.pointerup={@holder = none}
      on.pointercancel={@holder = none}
      on.keydown={press(event)}
    >
      <Face dial={dial}/>
    </div>
    <span class="name" aria-hidden="true">{label}</span>
    <div class="nudges">
      <button tabindex="-1" aria-label="Turn {label} down" on.click={on.turn(-1)}>
        <Icon name={icons.minus}/>
      </button>
      <button tabindex="-1" aria-label="Turn {label} up" on.click={on.turn(1)}>
        <Icon name={icons.plus}/>
      </button>
    </div>
  </div>
}

view Face(dial: Dial) {
  <svg viewBox="-50 -50 100 90" aria-hidden="true">
    for notch in -knob_travel..=knob_travel {
      <line
        class="notch"
        class.passed={min(dial, 0) <= notch <= max(dial, 0)}
        y1="-42"
        y2="-47"
        transform="rotate({notch * degrees_per_click})"
      />
    }
    <g class="grip" style.rotate="{dial * degrees_per_click}deg">
      <circle class="knurl" r="34"/>
      <line class="pointer" y1="-23" y2="-33"/>
    </g>
    <circle class="cap" r="20"/>
    <text y="7">
      if dial > 0 { "+{dial}" } else { "{dial}" }
    </text>
  </svg>
}
