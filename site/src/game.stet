// The state of the page: the shove that's being aimed, or the history that it made.
import ./card_place { First }
import ./link
import ./rules/chain { Chain }
import ./rules/crossing { Crossing }
import ./rules/ending
import ./rules/family
import ./rules/journey
import ./rules/lineage { Lineage }
import ./rules/pace
import ./rules/plate { Plate }
import ./rules/shove { Shove }
import ./rules/story { Entry }
import ./rules/ticks { Tick, last_tick }
import ./rules/turn { Turn }

var turn = Turn(link.shove_in_address() else Shove { heading: 65, speed: 60, spin: 9 })

// The page shows one time of the history.
pub var time = 0.0
pub var is_playing = false

// The latest tick that has been shown of this shove.
pub var reached: Tick = 0

// No time passes before the shove.
tested claim if @is_aiming { @time == 0.0 and @reached == 0 and not @is_playing }
tested claim @tick <= @reached

pub live aim = @turn.aim
pub live is_aiming = @turn.history is none
pub live tick: Tick = @time.to_int_clamped(0, last_tick)
pub live is_over = @tick == last_tick

// Until the shove, only the first island and its founders are in view.
pub live lineage = @turn.history else Lineage(Chain(Plate(@aim)))

// The map follows the islands that are above water and draws back at the end, unless the player
// has said which they want.
var wants_whole_chain: Bool? = none
pub live shows_whole_chain = @wants_whole_chain else @is_over

// The chosen species' journey can take over the map, during a pause.
pub var shows_journey = false
tested claim if @shows_journey { not @is_playing and not @chosen_journey.is_empty() }

pub fn show_journey() {
  @is_playing = false
  @shows_journey = true
  card_place.put_first(:map)
}

// From a journey, it goes back to the view that there was before.
pub fn switch_zoom() {
  if not @shows_journey { @wants_whole_chain = not @shows_whole_chain }
  @shows_journey = false
}

// Something that the player has picked out for a closer look.
pub type Choice = species(Size) | island(Size)

var choice: Choice? = none

// A choice lapses while the time is wound back to before it existed.
pub live chosen: Choice? = match @choice {
  some(:species(id)) if @lineage.species[id].born <= @tick => @choice
  some(:island(id)) if @lineage.chain.volcanoes[id].born <= @tick => @choice
  else => none
}

pub live chosen_line: List<Size> = if @chosen is some(:species(id)) {
  family.ancestry(@lineage, id)
} else {
  []
}

pub live chosen_species: Size? = if @chosen is some(:species(id)) { id } else { none }

pub live chosen_journey: List<Crossing> = if @chosen_species is some(id) {
  journey.flights(@lineage, id)
} else {
  []
}

fn choose(wanted: Choice?, first: First = :card) {
  @choice = wanted
  @shows_journey = false
  card_place.put_first(first)
}

pub fn toggle(wanted: Choice) {
  choose(if @chosen == wanted { none } else { wanted })
}

pub fn choose_nothing() { choose(none) }

pub fn aim_at(wanted: Shove) { @turn.aim_at(wanted) }

pub fn shove() {
  if not @turn.shove() { return }
  @is_playing = true
  link.put_in_address(@aim)
}

// Goes back to an unmoved plate, with the last shove still aimed.
pub fn start_over() {
  choose_nothing()
  @wants_whole_chain = none
  @turn = Turn(@aim)
  @is_playing = false
  @time = 0.0
  @reached = 0
}

fn show_time(wanted: F64) {
  @time = wanted
  @reached = max(@reached, @tick)
}

pub fn play_or_pause() {
  if @is_aiming { return }
  if @is_over { @time = 0.0 }
  @is_playing = not @is_playing
  @shows_journey = false
}

pub fn wind_to(wanted: Tick) {
  if @is_aiming { return }
  @is_playing = false
  @shows_journey = false
  show_time(F64(wanted))
}

// Goes to an entry of the story, and chooses its island or the first species that it names.
pub fn visit(entry: Entry) {
  subject: Choice = match entry.event {
    :begins => :species(0)
    :rises(id) | :sinks(id) => :island(id)
    :flies(crossing) => :species(crossing.species)
    :arises(id) | :dies_out(id) => :species(id)
  }

  wind_to(entry.tick)
  choose(subject, first: :map)
}

task pass_time {
  run while @is_playing

  var last_frame = await Window.next_frame()
  while not @is_over {
    now = await Window.next_frame()

    // A hidden tab gets no frames, so a long gap counts as a short one.
    seconds = min(now - last_frame, 250.0) / 1000.0
    last_frame = now
    show_time(pace.time_after(@time, seconds, ending.all_gone_at(@lineage)))
  }

  @is_playing = false
}
