# Shove an Ocean Plate

Give a tectonic plate one push and a spin, and watch twenty million years go by. A fixed hotspot
stamps out a chain of islands, which wear down and sink. Finches have to keep hopping to the new
ones, and they leave a map of their crossings and a family tree.

It's a web page written in Stet. Stet's pages are experimental, and this one has been tried only in
Chromium.

    stet run --watch    # serves it at http://127.0.0.1:8080, and needs Node 22.15 or later
    stet test --scripts # the page tests need Chromium
    stet prove

After a change in site/src/rules, try every shove too. It takes about seven minutes on four cores.

    stet build slow/every_shove.stet && tmp/every_shove

## Questions for the owner

The spec doesn't settle these. Each example gives a shove's heading, speed and spin, as in its link.

- **Should volcanoes that have grown together be one island?** They count as two. So on a slow,
  spinning plate a flock can live, and starve, on an old volcano that lies wholly inside a newer
  one's shore, as Alba does in Duna (270, 20, 30, at 15 million years). Its name can then fall on the
  newer island. About one shove in 200 has such a flock. Merging them would change those histories.
- **Should the side view show every island?** Its scale is fixed, so that shoves can be compared,
  and it ends 570 km from the hotspot. In nearly half of all shoves, an island passes that while it's
  still above water, up to 480 m high (0, 114, -30).
- **Should the ending say when finches had no chance to fly?** A new flock doesn't explore for eight
  ticks. In about one lost game in 20, the island that "came within range" did so only during
  that wait (90, 120, 20).
- **Should smoke stop at the hotspot's ring?** Lava and smoke fade for three ticks after an
  eruption, and a fast plate has by then carried the summit over 55 km from the hotspot.

## How to play

- **Aim.** Drag on the ocean for direction and speed, and slide the blue knob for spin, or use the
  three sliders. The dotted path and the side view show what to expect. Then press **Shove!**
- **Watch.** It takes 32 seconds. You can pause, wind back and forth, or skip to the end.
- **Look closer.** Choose an island, on the map or in the table, for its story and a finch's flying
  range from it. Choose a species in the tree for its parent, its origin and its homes. Escape
  closes the card.
- **Try again.** There are seven goals. They count when you reach the end, and the browser keeps
  them. A shove always ends the same way, so the link button shares a whole history.

## The world

The brief is in SPEC.md. Where it's silent, these were decided. It's a toy, and its numbers were
chosen for play.

- Time passes in ticks of 50,000 years. The plate loses 40% of its speed by the end, and keeps its
  spin.
- The first island, and one flock of ground finches on it, are there at the shove. Those founders
  are the only species with no parent.
- Islands are named in alphabetical order of birth. They needn't sink in that order, since a tall
  one lasts longer. A volcano erupts once, and stays quiet even if a spin brings it back over the
  hotspot. Volcanoes that have grown together still count as separate islands.
- Flying range is measured from shore to shore. It's 95 km with the trade wind, which blows west,
  and 45 km against it. Only a flight that founds a flock is drawn and counted. The flock counts
  from the tick that it sets off, and is shown flying for eight ticks, or less if it starves sooner.
- An island has up to five bands of habitat, by its height, and each feeds one flock. A flock dies
  when its band wears away.
- A species arises when a flock takes up the food of the next band, or is cut off from its kin.
  That, and finding an island that's in range, are left to dice that the shove seeds.

## The rules, and how they're checked

### Proved of the history

These hold for every shove and every tick. The files are in site/src/rules.

| Rule | Where |
|-|-|
| A volcano rises only while it erupts, and erupts only while its summit is within 40 km of the hotspot. Only the first has risen before the shove. | volcano.stet, chain.stet |
| Volcanoes keep their birth order: they're listed in it, and each goes quiet before the next is born. | chain.stet |
| Every volcano has a name, and the names' first letters run from A in birth order. | chain.stet, names.stet |
| The longer a volcano erupts, the taller it gets. Afterward it's lower in every tick, by 15 m at most, and an island is under water within a tick for each 15 m of its peak. | volcano.stet |
| Finches live only on islands that are above water, and high enough for their food. | lineage.stet |
| A band feeds one flock at a time. A flock lasts until its band wears away, or until it becomes a new species. | lineage.stet |
| Every flock but the founders arose on its island, or flew there from an island where its species was living. Both islands were then above water and within flying range, which is never over 95 km. | lineage.stet, flight.stet |
| The list of crossings has just those flights, and both islands stay above water while one is shown. | census.stet |
| Every species but the founders has exactly one parent. The parent is older, and was living on the new species' island of origin. | lineage.stet |
| Every species begins as a flock on its island of origin, and never comes back once it has died out. A split adds that one flock, and can end none but the one that it came from. | lineage.stet |
| The tree has one row for each species that's been born, below its parent's, and marks it extinct just when it has no flock. Every line of descent leads back to the founders. Working out the rows can't panic. | family.stet |
| A shove can't be changed once it's made, and its history is that shove's, played to the end. | turn.stet |

Those claims take the plate's track, the wind's effect on the range, and the formulas for a
volcano's height and shore as the code gives them. They don't say that there's a second volcano, that
any finch ever tries to fly, or that working out a history can't panic. The sweep and the tests cover
those. That the page only drops a shove at **New shove** or a goal's **Aim** is only tested.

### Proved of the painters

These hold for every frame. The files are in site/src/paint.

| Rule | Where |
|-|-|
| A name on the map, or a letter in the side view, is written only at its own volcano's place. | labels.stet, side_view.stet |
| A name's middle is at least 38 pixels from the map's sides, and 10 from its top and bottom. | labels.stet, marks.stet |
| A chosen species has a ring for each island where it lives, and for no other. | marks.stet |
| Every crossing so far has a route, and no other does. A flock wheels only while it lives, on an island that's above water. No bird is drawn of a species that has died out. | finches.stet |
| The map paints no slopes or smoke for a volcano that isn't born. | islands.stet |

Each is about what a painter asks its helpers to draw, and rests on Stet's experimental model of a
page. Where that lands on the screen, its color, and that any name is written at all, are only
tested. So is that the map passes the painters the right time and the chosen species. In a corner,
the scale or the zoom button can cover a name.

### Tried on every shove

These rest on floats or dice, and aren't proved. slow/every_shove.stet tries them on all 2,217,960
shoves, and test/shoves.stet on one heading for each speed and spin. Both run as native code, and a
page test checks on three shoves that the page's JavaScript gives the same tree.

- A history and its ending can be worked out with no panic. There are at least four volcanoes, and
  each that the end doesn't cut short becomes an island.
- At 3 cm a year or less, every peak but the last is over 2,800 m, and the mean gap is under 70 km.
  At 10 cm or more, those peaks are under 2,200 m, and the mean gap is over 80 km.
- Without spin, an older volcano is always farther from the hotspot.
- Each crossing is within range for the wind, as measured afresh on the map.
- A species arises only by taking up the next band's food, or as immigrants over 18 km from their
  kin. A flock settles for eight ticks before it has an offshoot.
- No two species have the same name.
- If the ending blames the distance, its figures are the nearest that any finch came to that island,
  and no flock ever had in range an island that would have saved it.

### Only tested

- The track, the wind and the formulas, against figures worked out by hand.
- How often the finches try things, and that a shove always ends alike. Three links' histories are
  pinned, so retuning the world fails a test.
- That no time passes before the shove, which is checked after each event of the page tests.
- The rest of what's shown: the map, the side view, the tree's layout, the figures, the cards, the
  goals and the link. Page tests read these back, the canvases by sampling their pixels. They tell
  the names on the map apart only by their widths.

The smoke, the gusts of wind and the portraits' shapes were only looked at. A drawn coast is a
rippled version of the round one that the rules measure from.

## The code

| In site/src | What's there |
|-|-|
| rules/ | The world and what's worked out from it, with no page in it. Read plate, chain, lineage and ecology in that order. |
| game.stet, trophies.stet, link.stet | The page's state, the saved goals and the address. |
| paint/ | The painters of the two canvases. |
| views/, app.stet | The markup and its handlers. |

The page uses Stet's look, icons, tabs, toasts, tooltips and extra/data_table. It leaves these:

- extra/tree_view draws an outline, and the family tree needs a time axis with lines between rows.
- extra/zoomable takes over dragging, which here aims the shove, and the camera has to hold the
  hotspot still while the plate moves.
- widgets/shortcuts is for a list of commands, and the page has just one key, Escape.
