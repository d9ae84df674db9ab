// The story so far, in which each entry leads back to its moment.
import browser
import icons { Icon }
import page
import ../game
import ../rules/story { Entry }
import ../rules/ticks { Tick, in_words }

pub view StoryList() {
  live entries = story.entries(game.lineage, game.reached)
  live past = @entries.count(entry => entry.tick <= game.tick)

  // The list stays still under the pointer when an entry is chosen.
  var chosen_tick: Tick? = none

  task keep_up {
    restart on @past, game.is_playing

    if not game.is_playing and @chosen_tick == game.tick { return }
    @chosen_tick = none
    await next_draw()
    scroll_to_line(@past)
  }

  fn choose(entry: Entry) {
    @chosen_tick = entry.tick
    game.visit(entry)
  }

  <p class="unit">"Million years"</p>
  <ol class="story" id="story" aria-label="The story so far">
    for at, entry in @entries key at { <Line entry={entry} on.choose={choose(entry)}/> }
  </ol>
}

// Scrolls just far enough to show a line, counted from 1. The browser's own way would scroll the
// page too.
fn scroll_to_line(number: Int) {
  (some(list), some(line)) =
    (page.rect("#story"), page.rect("#story li:nth-child({number})")) else return
  (above, below) = (list.y - line.y, line.y + line.height - list.y - list.height)
  element = document.element("ol#story")
  element.scroll_top = element.scroll_top + max(below, 0.0) - max(above, 0.0)
}

view Line(entry: Entry, on.choose) {
  live is_on_journey = entry.event is :flies(crossing) and game.chosen_journey.has(crossing)

  <li class.later={entry.tick > game.tick} class.on-journey={@is_on_journey}>
    <button class="plain" on.click={on.choose()}>
      <span class="when">{in_words(entry.tick)}</span>
      " "
      <span class="sentence">{story.sentence(game.lineage, entry.event)}</span>
      if @is_on_journey {
        <span class="mark" role="img" aria-label="Part of the journey">
          <Icon name={icons.route}/>
        </span>
      } else if entry.event is :flies(_) {
        // This keeps the mark's place, so that marking a flight doesn't move the other entries.
        <span class="mark"></span>
      }
    </button>
  </li>
}
