// The bar under the map, which pauses, winds and replays the twenty million years.
import icons { Icon }
import ../game
import ../rules/ticks { Tick, last_tick }

// The button is disabled at the end, so it hands the focus on.
fn skip_to_end() {
  game.wind_to(last_tick)
  Window.focus("play")
}

pub view Timeline() {
  live years = "{ticks.in_words(game.tick)} million years"

  <div class="timeline">
    <button class="primary play" id="play" on.click={game.play_or_pause()}>
      if game.is_playing {
        <Icon name={icons.pause}/> "Pause"
      } else if game.is_over {
        <Icon name={icons.rotate_ccw}/> "Replay"
      } else {
        <Icon name={icons.play}/> "Play"
      }
    </button>
    <input
      type="range"
      aria-label="Time"
      aria-valuetext={@years}
      min="0"
      max={last_tick}
      value={Int(game.tick)}
      on.input={game.wind_to(Tick.of(value) else return)}
    />
    <span class="years">{@years}</span>
    <button
      class="ghost"
      aria-label="Skip to the end"
      disabled={game.is_over}
      on.click={skip_to_end()}
    >
      <Icon name={icons.skip_forward}/> <span class="skip">"Skip to the end"</span>
    </button>
  </div>
}
