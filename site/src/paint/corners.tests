import test_tabs { BrowserTab }
import ../helpers { close_up, color, doomed, map_size, open_shoved, wind_to }

test "the scale bar is as long as 50 km of the map" with test_tabs {
  tab = open_shoved(doomed)
  wind_to(tab, 60)
  end = Vector { x: 18.0 + 50.0 * close_up(tab, doomed, 60).zoom, y: map_size(tab).y - 16.0 }
  expect color(tab, end - Vector { x: 3.0 }).r > 120 and color(tab, end + Vector { x: 3.0 }).r < 60
}

// How many pixels of ink there are in each of the legend's first columns, from its west end.
fn ink_by_column(tab: BrowserTab) -> List<Int> {
  corner = map_size(tab) - Vector { x: legend_width, y: 30.0 }
  columns = List.filled_by(30, x => {
    List
      .filled_by(16, y => color(tab, corner + Vector { x: F64(x), y: F64(y) }))
      .count(seen => seen.r > 110)
  })

  columns[(columns.find_where(ink => ink > 0) else panic("there's no legend"))..]
}

// An arrow that points west has a head in its first four columns, and a thin shaft in the next.
test "the legend's arrow points west" with test_tabs {
  tab = open_shoved(doomed)
  wind_to(tab, 8)
  ink = ink_by_column(tab)
  expect ink[..4].any(height => height >= 4) and ink[5..8].all(height => 1 <= height <= 2)
  expect ink[0] <= 2
}
