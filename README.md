# Shove an Ocean Plate

Give a tectonic plate one push and a spin, and watch twenty million years go by. A fixed hotspot
stamps out a chain of islands, which wear down and sink. Finches have to keep hopping to the new
ones, and they leave a map of their crossings and a family tree.

It's a web page written in Stet. Stet's pages are experimental, and this one has been tried only in
Chromium.

    stet run --watch    # serves it at http://127.0.0.1:8080, and needs Node 22.15 or later
    stet test           # the page tests need Chromium
    stet prove

## How to play

- **Aim.** Drag on the ocean for direction and speed, and slide the blue knob for spin, or use the
  three sliders. The dotted path and the side view show what to expect. Then press **Shove!**
- **Watch.** It takes 32 seconds. You can pause, wind back and forth, or skip to the end.
- **Look closer.** Choose an island, on the map or in the table, for its story and a finch's flying
  range from it. Choose a species in the tree for its parent, its origin and its homes. Escape
  closes the card.
- **Try again.** There are seven goals. They count when you reach the end, and the browser keeps
  them. A shove always ends the same way, so the link button shares a whole history.

## The world

The brief is in SPEC.md. Where it's silent, these were decided. It's a toy, and its numbers were
chosen for play.

- Time passes in ticks of 50,000 years. The plate loses 40% of its speed by the end, and keeps its
  spin.
- The first island, and one flock of ground finches on it, are there at the shove. Those founders
  are the only species with no parent.
- Islands are named in alphabetical order of birth. They needn't sink in that order, since a tall
  one lasts longer. A volcano erupts once, and stays quiet even if a spin brings it back over the
  hotspot. Volcanoes that have grown together still count as separate islands.
- Flying range is measured from shore to shore. It's 95 km with the trade wind, which blows west,
  and 45 km against it. Only a flight that founds a flock is drawn and counted.
- An island has up to five bands of habitat, by its height, and each feeds one flock. A flock dies
  when its band wears away.
- A species arises when a flock takes up the food of the next band, or is cut off from its kin.
  That, and finding an island that's in range, are left to dice that the shove seeds.

## The rules, and how they're checked

These are **proved** for every shove, of the history that the page draws from.

| Rule | Where |
|-|-|
| A volcano rises only while it erupts, and erupts only within 40 km of the hotspot. | volcano.stet, chain.stet |
| Volcanoes keep their birth order: they're listed in it, and each goes quiet before the next is born. | chain.stet |
| The longer a volcano erupts, the taller it gets. Afterward it's lower in every tick, and an island is under water within a tick for each 15 m of its peak. | volcano.stet |
| Finches live only on islands that are above water. | lineage.stet |
| Every flock but the founders arose on its island, or flew there from an island where its species was living. Both islands were then above water and within flying range, which is never over 95 km. | lineage.stet, flight.stet |
| Every species but the founders has exactly one parent. The parent is older, and was living on the new species' island of origin. | lineage.stet |

Those claims take the plate's track, the wind's effect on the range, and the formulas for a
volcano's height and shore as the code gives them.

These are **only tested**:

- That track, that wind and those formulas, against figures worked out by hand.
- That slow shoves make tall islands and fast ones scattered islands, and that without spin an
  older volcano is always farther from the hotspot.
- What the finches try and how often, that a band feeds only one flock, and that a shove always
  ends alike.
- All that's shown: the map, the side view, the tree, the figures, the cards, the goals and the
  link. Page tests read these back, the canvases by sampling their pixels.

The names written on the map, the smoke, the wind and the portraits were only looked at. A drawn
coast is a rippled version of the round one that the rules measure from.

## The code

| In site/src | What's there |
|-|-|
| rules/ | The world and what's worked out from it, with no page in it. Read plate, chain, lineage and ecology in that order. |
| game.stet, trophies.stet, link.stet | The page's state, the saved goals and the address. |
| paint/ | The painters of the two canvases. |
| views/, app.stet | The markup and its handlers. |

The page uses Stet's look, icons, tabs, toasts, tooltips and extra/data_table. It leaves these:

- extra/tree_view draws an outline, and the family tree needs a time axis with lines between rows.
- extra/zoomable takes over dragging, which here aims the shove, and the camera has to hold the
  hotspot still while the plate moves.
- widgets/shortcuts is for a list of commands, and the page has just one key, Escape.
