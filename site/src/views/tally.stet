import ../game
import ../rules/census { Census }

// The figures for the time that's shown.
pub view Tally() {
  live census = Census.at(game.lineage, game.tick)

  <dl class="tally">
    <Figure name="Islands" number={@census.islands}/>
    <Figure name="Sunk" number={@census.sunk}/>
    <Figure name="Crossings" number={@census.crossings}/>
    <Figure name="Living" number={@census.living}/>
    <Figure name="Extinct" number={@census.extinct}/>
  </dl>
}

view Figure(name: Str, number: Int) { <div><dt>{name}</dt><dd>"{number}"</dd></div> }
