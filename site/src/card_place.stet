// Where the card sits. Its own place is under the timeline, by the side view, and it rests there
// while nothing is chosen. Three states change that, and each is a class in card_place.css.
//
//   chosen     An island or a species is chosen. While the card's place is below the screen, even
//              partly, the card sticks to the screen's foot.
//   afloat     It's chosen, and its place has been scrolled past. On a phone it then floats at the
//              screen's foot, and the side view fills its place.
//   map-first  From Show journey or an entry of the story, until the next choice. The card sticks
//              no higher than the map's foot, even if that leaves it off the screen.
import page

// Which of the two has the screen, when there's no room for both.
pub type First = card | map

var first = First.card

// In a small window, the map may have been scrolled away. What's under it comes too, as far as
// there's room.
pub fn put_first(wanted: First) {
  @first = wanted
  if wanted == :map {
    Window.scroll_into_view("stage")
    Window.scroll_into_view("map")
  }
}

// All that's under the map: a bar, and then a band that has the card and the side view.
pub view UnderMap(is_chosen: Bool, bar: view(), band: view()) {
  var is_scrolled_past = false

  task watch_place {
    await page.watch_rect(".timeline", box => {
      @is_scrolled_past = box is some(timeline) and timeline.y + timeline.height < 0.0
    })
  }

  <div
    class="under-map"
    class.chosen={is_chosen}
    class.afloat={is_chosen and @is_scrolled_past}
    class.map-first={@first == :map}
  >
    bar()
    <div class="band">band()</div>
  </div>
}
