// The sliders that aim a shove, for those who'd rather not drag, and the button that makes it.
import ../game
import ../rules/shove { Heading, Shove, Speed, Spin, fastest, most_spin, slowest }

// The form goes at the shove, so the focus moves on to the timeline. On a phone, the map may have
// been scrolled away.
fn make_shove() {
  game.shove()
  Window.focus("play")
  Window.scroll_into_view("map")
}

pub view Controls() {
  live aim = game.aim

  <form class="controls" on.submit={make_shove()}>
    <Slider
      name="Direction"
      reading="{@aim.compass_point()}, {@aim.heading}°"
      hint="Finches have to fly the opposite way, to the new islands. The trade wind helps them west, and hinders them east."
      low={0}
      high={359}
      position={@aim.heading}
      on.slide={game.aim_at(Shove { ..@aim, heading: Heading.of(value) else return })}
    />
    <Slider
      name="Speed"
      reading={@aim.speed_in_words()}
      hint="Slow makes tall islands. Fast makes low, scattered ones. The plate loses some of its speed as it goes."
      low={slowest}
      high={fastest}
      position={@aim.speed}
      on.slide={game.aim_at(Shove { ..@aim, speed: Speed.of(value) else return })}
    />
    <Slider
      name="Spin"
      reading={@aim.spin_in_words()}
      hint="Spin curls the chain, and can bring old islands back round to meet new ones."
      low={-most_spin}
      high={most_spin}
      position={@aim.spin}
      on.slide={game.aim_at(Shove { ..@aim, spin: Spin.of(value) else return })}
    />
    <button class="primary shove" id="shove">"Shove!"</button>
  </form>
}

view Slider(name: Str, reading: Str, hint: Str, low: Int, high: Int, position: Int, on.slide: Int) {
  <label class="slider">
    <span><b>{name}</b> <span class="reading">{reading}</span></span>
    <input
      type="range"
      aria-label={name}
      aria-valuetext={reading}
      min={low}
      max={high}
      value={position}
      on.input={on.slide(value)}
    />
    <small>{hint}</small>
  </label>
}
