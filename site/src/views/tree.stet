// The family tree. Time runs to the right, and a line drops from each parent to its child's bar.
import ../game
import ../paint/colors { species_hue }
import ../rules/family { Row }
import ../rules/names { species_name }
import ../rules/ticks { last_tick }
import ./portrait { Portrait }

fn percent(ticks: Int) -> F64 { F64(ticks) * 100.0 / F64(last_tick) }

pub view FamilyTree() {
  live rows = family.rows(game.lineage, game.tick)

  <div class="axis" aria-hidden="true">
    <span>"Million years"</span>
    <div>
      for millions in 0..=20 by 5 { <span>"{millions}"</span> }
    </div>
  </div>
  <ol class="tree" aria-label="Family tree">
    for at, row in @rows {
      <Branch row={row} rows_below_parent={at - (row.parent_row else at)}/>
    }
  </ol>
}

view Branch(row: Row, rows_below_parent: Int) {
  live name = species_name(game.lineage, row.species)

  <li class.extinct={not row.is_living} class.in-line={game.chosen_line.has(row.species)}>
    <button
      class="plain"
      aria-pressed={game.chosen == some(:species(row.species))}
      on.click={game.toggle(:species(row.species))}
    >
      <span class="name">
        <Portrait species={row.species} food={game.lineage.species[row.species].food} is_small/>
        {@name}
        if not row.is_living { " †" }
      </span>
      <span class="lane">
        <span
          class="descent"
          style.left="{percent(row.born)}%"
          style.height="{rows_below_parent * 100}%"
        ></span>
        <span
          class="life"
          style.left="{percent(row.born)}%"
          style.width="{percent(row.until - row.born)}%"
          style.background-color="hsl({species_hue(row.species)} 62% 50%)"
        ></span>
      </span>
    </button>
  </li>
}
