import icons { Icon }
import widgets/dialog
import widgets/tooltips
import ./bench { Bench }
import ./film_clock
import ./game
import ./practice_room { PracticeButton, PracticeChoices }
import ./saving
import ./scorecard { Certificate, Scorecard }
import ./shop_window { ShopWindow }
import ./sound
import ./stepper { Stepper }

// No handler starts over without asking, and only these four save anything.
claim before saving.wipe() { dialog.confirm returned true }

claim never uses Storage.set except [
  saving.save_opening,
  saving.catch_up,
  saving.wipe,
  sound.toggle,
]

// Only this tab's own moves make a sound, so coming back to a job makes none.
claim never uses sound.make_notes except [game.pick, game.turn, game.melt_frames]

view Page() {
  <main class="dark" class.practice={game.is_practicing}>
    <header>
      if game.is_practicing {
        <h1><small>"Television Tower"</small>" Practice room"</h1>
        <button class="small" on.click={game.back_to_shop()}>"Back to the shop"</button>
      } else {
        <h1><small>"Fix the"</small>" Television Tower"</h1>
        // The certificate covers this button, and has its own.
        if not game.shows_certificate { <PracticeButton/> }
      }
      <button
        class="ghost icon"
        aria-label={if film_clock.is_paused { "Play" } else { "Pause" }}
        on.click={film_clock.toggle_pause()}
      >
        <Icon name={if film_clock.is_paused { icons.play } else { icons.pause }}/>
      </button>
      <button
        class="ghost icon"
        aria-label={if sound.is_muted { "Unmute" } else { "Mute" }}
        on.click={sound.toggle()}
      >
        <Icon name={if sound.is_muted { icons.volume_x } else { icons.volume_2 }}/>
      </button>
    </header>
    <div class="stage"><ShopWindow/></div>
    // The stepper is above the bench, so that it stays put as the bench's words change.
    <div class="controls">
      if film_clock.is_paused { <Stepper/> }
      <Bench key={game.practice_number}/>
    </div>
    if game.is_practicing { <PracticeChoices/> } else { <Scorecard/> }
    if game.shows_certificate { <Certificate/> }
    <dialog.ConfirmDialog/>
    <tooltips.Tooltips/>
  </main>
}
