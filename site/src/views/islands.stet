// The islands in a table, which is also how the keyboard reaches them.
import fields
import extra/data_table
import ../game
import ../paint/colors { habitat_color }
import ../rules/describe { meters }
import ../rules/food { Food }
import ../rules/names { island_name }
import ../rules/ticks { in_words }

pub data IslandRow { id: Size, name: Text, born: Int, height: Int, species: Int }
pub IslandRow is fields.Fields

fn island_rows() -> List<IslandRow> {
  var rows = List<IslandRow>()
  for id, volcano in game.lineage.chain.volcanoes {
    if volcano.born > game.tick { break }
    rows.push(IslandRow {
      id,
      name: island_name(id),
      born: max(volcano.born, 0),
      height: volcano.height(game.tick),
      species: describe.residents(game.lineage, id, game.tick).size,
    })
  }

  rows
}

pub view IslandTable() {
  live columns = [
    data_table.column("name", "Island"),
    data_table.column("born", "Born (My)", numeric: true),
    data_table.column("height", "Height", numeric: true),
    data_table.column("species", "Species", numeric: true),
  ]
  live rows = island_rows()
  live table = data_table.table(@rows, row => row.name, @columns, default_sort: "born")

  <Habitats/>
  <data_table.Table table={@table} label="Islands" cards={false} class="islands" tabindex="-1">
    view cell(row, field) {
      match field {
        "name" => <IslandButton id={row.id}/>
        "born" => "{in_words(row.born)}"
        "height" => <span class.under-water={row.height <= 0}>{meters(row.height)}</span>
        else => "{row.species}"
      }
    }
  </data_table.Table>
}

view IslandButton(id: Size) {
  <button
    class="link row-link"
    aria-current={if game.chosen == some(:island(id)) { "true" }}
    on.click={game.toggle(:island(id))}
  >
    {island_name(id)}
  </button>
}

view Habitats() {
  <p class="key">"Each band of a slope feeds one species, so a tall island holds more."</p>
  <ul class="habitats">
    for food in Food.all {
      <li style.border-color={habitat_color(food)}>
        {food.habitat} <small>"{meters(food.lowest)} up"</small>
      </li>
    }
  </ul>
}
