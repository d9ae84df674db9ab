// The story so far, in which each entry leads back to its moment.
import ../game
import ../rules/story { Entry }
import ../rules/ticks { in_words }

pub view StoryList() {
  live entries = story.entries(game.lineage, game.reached)

  // On a phone, the map may have been scrolled away.
  fn choose(entry: Entry) {
    game.visit(entry)
    Window.scroll_into_view("map")
  }

  <p class="unit">"Million years"</p>
  <ol class="story" id="story" aria-label="The story so far">
    for at, entry in @entries key at { <Line entry={entry} on.choose={choose(entry)}/> }
  </ol>
}

view Line(entry: Entry, on.choose) {
  <li class.later={entry.tick > game.tick}>
    <button class="plain" on.click={on.choose()}>
      <span class="when">{in_words(entry.tick)}</span>
      " "
      <span class="sentence">{story.sentence(game.lineage, entry.event)}</span>
    </button>
  </li>
}
