// The card under the map, about the species or the island that's chosen. This is what it says,
// and card_place.stet has where it sits.
import icons { Icon }
import ../game
import ../rules/describe
import ../rules/ending
import ../rules/names { island_name, species_name }
import ../rules/ticks { in_words }
import ./portrait { Portrait }

pub view Card() {
  <article class="note" tabindex="-1">
    match game.chosen {
      some(:species(id)) => <SpeciesCard id={id}/>
      some(:island(id)) => <IslandCard id={id}/>
      none => <News/>
    }
    if game.chosen is not none {
      <button
        class="ghost icon small close"
        aria-label="Close the card"
        on.click={game.choose_nothing()}
      >
        <Icon name={icons.x}/>
      </button>
    }
  </article>
}

// With nothing chosen, the card tells the story so far.
view News() {
  live newest = game.lineage.species.count(species => species.born <= game.tick) - 1
  live gone_at = ending.all_gone_at(game.lineage)

  if @gone_at is some(tick) and tick <= game.tick {
    <Ending title="The finches are gone" story={ending.extinction_story(game.lineage)}/>
  } else if game.is_over {
    <Ending title="The finches made it" story={ending.survival_story(game.lineage)}/>
  } else if @newest > 0 {
    <Newcomer id={@newest}/>
  } else {
    <Founders/>
  }
}

view Ending(title: Str, story: Str) {
  <div role="status">
    <h2>{title}</h2>
    <p>{story}</p>
    <p class="tip">"Choose an island on the map, or a species in the tree, for its story."</p>
  </div>
}

view Newcomer(id: Size) {
  species = game.lineage.species[id]
  parent = species.parent else return
  is_new_food = game.lineage.species[parent].food != species.food

  <Portrait species={id} food={species.food}/>
  <div>
    <p class="tip">"Newest species"</p>
    <h2>{species_name(game.lineage, id)}</h2>
    <p>
      if is_new_food {
        "Found a new food, and split from the "
      } else {
        "Cut off by the sea from the "
      }
      "{species_name(game.lineage, parent)}."
      if describe.death(game.lineage, id, game.tick) is some(death) { " {death}" }
    </p>
  </div>
}

view Founders() {
  live homes = describe.homes(game.lineage, 0, game.tick)

  <Portrait species={0} food={:seeds}/>
  <div>
    if @homes == [0] {
      <h2>"One flock, on one volcano"</h2>
      <p>
        "The plate will carry Alba off, and the sea will take it. Its finches need new islands within flying range."
      </p>
    } else {
      <h2>"One species, on {@homes.size.with_noun("island", "islands")}"</h2>
      <p>
        "The {species_name(game.lineage, 0)} has crossed the sea. "
        {describe.fate(game.lineage, 0, game.tick)}
      </p>
    }
  </div>
}

view SpeciesCard(id: Size) {
  species = game.lineage.species[id]

  <div>
    <h2>{species_name(game.lineage, id)}</h2>
    <p>
      "It {species.food.beak}. "
      if species.parent is some(parent) {
        "It arose on " <IslandLink id={species.origin}/>
        " at {in_words(species.born)} million years, from the " <SpeciesLink id={parent}/> ". "
      } else {
        "It was on "
        <IslandLink id={species.origin}/>
        " at the shove, and all the others descend from it. "
      }
      {describe.fate(game.lineage, id, game.tick)}
      if species.parent is not none { " {describe.travels(game.chosen_journey.size)}" }
    </p>
  </div>
  <div class="beside">
    <Portrait species={id} food={species.food}/>
    if not game.chosen_journey.is_empty() {
      <button class="small" on.click={game.show_journey()}>"Show journey"</button>
    }
  </div>
}

view IslandCard(id: Size) {
  volcano = game.lineage.chain.volcanoes[id]
  residents = describe.residents(game.lineage, id, game.tick)

  <div>
    <h2>{island_name(id)}</h2>
    <p>"{describe.birth(volcano)} {describe.condition(volcano, game.tick)}"</p>
    <p>
      if residents.is_empty() { "No finches live here." } else { "Home to: " }
      for at, species in residents key species {
        if at > 0 { ", " }
        <SpeciesLink id={species}/>
      }
    </p>
    if volcano.is_above_water(game.tick) {
      <small class="tip">"The dashed line is a finch's flying range."</small>
    }
  </div>
}

view SpeciesLink(id: Size) {
  <button class="link" on.click={game.toggle(:species(id))}>
    {species_name(game.lineage, id)}
  </button>
}

view IslandLink(id: Size) {
  <button class="link" on.click={game.toggle(:island(id))}>{island_name(id)}</button>
}
