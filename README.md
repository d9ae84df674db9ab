# Shove an Ocean Plate

Give a tectonic plate one push and a spin, and watch twenty million years go by. A fixed hotspot
stamps out a chain of islands, which wear down and sink. Finches have to keep hopping to the new
ones, and they leave a map of their crossings and a family tree.

It's a web page written in Stet. Stet's pages are experimental, and this one has been tried only in
Chromium.

    stet run --watch    # serves it at http://127.0.0.1:8080, and needs Node 22.15 or later
    stet test --scripts # the page tests and test/high_contrast.mjs need Chromium
    stet prove

After a change in site/src/rules, try every shove too. It takes about seven minutes on four cores.

    stet build slow/every_shove.stet && tmp/every_shove

## How to play

- **Aim.** Drag on the ocean for direction and speed, and slide the blue knob for spin, or use the
  three sliders. The dotted path and the side view show what to expect. Then press **Shove!**
- **Watch.** It takes 32 seconds, or less if the finches die out, since time then plays four times
  as fast. You can pause, wind back and forth, or skip to the end.
- **Read the story.** The Story tab lists what has happened. Choose an entry to go to that moment.
- **Look closer.** Choose an island, on the map or in the table, for its story and a finch's flying
  range from it. Choose a species in the tree for its parent, its origin and its homes, and the
  journey that brought its ancestors there. **Show journey** fits the map to that. Escape closes the
  card.
- **Try again.** There are seven goals. They count when you reach the end, and the browser keeps
  them. If its storage is full, the page says so, and tries again at each end until it's closed. A
  shove always ends the same way, so the link button shares a whole history.

## The world

The brief is in SPEC.md. Where it's silent, these were decided. It's a toy, and its numbers were
chosen for play.

- Time passes in ticks of 50,000 years. The plate loses 40% of its speed by the end, and keeps its
  spin.
- The first island, and one flock of ground finches on it, are there at the shove. Those founders
  are the only species with no parent.
- Islands are named in alphabetical order of birth. They needn't sink in that order, since a tall
  one lasts longer. A volcano erupts once, and stays quiet even if a spin brings it back over the
  hotspot.
- Lava and smoke are gone by the time that the summit leaves the hotspot's ring, and don't return.
- Flying range is measured from shore to shore. It's 95 km with the trade wind, which blows west,
  and 45 km against it. Only a flight that founds a flock is drawn and counted. The flock counts
  from the tick that it sets off.
- A flight is shown for 20 ticks, and its flock wheels round the new island once it has landed. If
  that flock starves, sends out a flight or has a species arise from it sooner, the flight is
  quicker, and lands in the first such tick. So no flock does any of those while it's in the air.
- Both islands stay above water while a flight is shown. So if the one that it left is about to sink,
  the flight is quicker too, and lands in that island's last tick above water.
- The end of the twenty million years doesn't hurry a flight. Any that's still in the air is then
  drawn as finished.
- A bird covers the same share of the way between the two summits in each tick. Its route bows out,
  so on the screen it's quicker at the ends of the arc than in the middle.
- An island has up to five bands of habitat, by its height, and each feeds one flock. A flock dies
  when its band wears away.
- A species arises when a flock takes up the food of the next band, or is cut off from its kin.
  That, and finding an island that's in range, are left to dice that the shove seeds.
- A species with no new food arises only over 18 km from every flock of its parent, even one that
  sets off in that tick. Flocks take their turns in a tick from the oldest on, and if a split and a
  flight would break this rule together, the one whose turn is later doesn't happen.
- A new flock settles for eight ticks before it explores. The ending says that finches didn't find
  an island only if a settled flock could have flown there. If only a settling one had a way out, it
  says that they were still settling in.
- The side view shows every island, on one scale for all shoves and times. It straightens the chain
  out, so with spin its distances aren't the map's.
- A name goes on the outside of the chain's curve. If the zoom button, the scale or the wind's
  legend would overlap it, it moves round what it names. Where two names' usual places overlap, only
  the younger island's is written. The hotspot's name comes before an island's, and is written only
  while the hotspot's center is in view.

### The story and the journeys

- The story has each event exactly once, and never one from after the latest time reached in this
  shove. Winding back and Replay keep the list, and dim what's later than the time shown.
- It opens with the founders. Then, within a tick, islands rise, finches fly, species arise, species
  die out and islands sink, and entries of one kind go alphabetically. A flight's distance is from
  shore to shore as it sets off, rounded up.
- The list scrolls by itself to the time that's shown, and the page doesn't. Choosing an entry
  leaves the list where it is.
- A species' journey is the flights of its own ancestors, flock by flock, from the founders to the
  flock that it arose from. It's unbroken: it starts on Alba and ends on the species' island of
  origin, and each flight is a real crossing that leaves, later, from where the one before landed.
- While a species is chosen, its journey is bold, with an arrowhead partway along each flight. Its
  own crossings look as usual, and other routes fade, though not the birds on them.
- Its island of origin is named whenever that summit is in view. Any name that would overlap that
  one is left out, even the hotspot's. "arose here" moves round the star until it overlaps no name,
  and where there's room, no arrowhead either.
- **Show journey** pauses, and lasts until you play, wind, press the zoom button, or change or close
  the choice. The zoom button then only goes back to the view that you had, and is labeled for that.
- On a phone, the card is between the timeline and the side view. Once the card's place has been
  scrolled past, the side view grows to fill it.
- While a chosen card's place is off the screen, even partly, the card stays at the screen's foot.
- Choosing an entry or **Show journey** brings the whole map into view, and as much as fits of
  what's under it. The card then covers none of the map until the next choice, even if reading it
  takes a scroll. Down in the notebook, it's still at the screen's foot.
- Whatever Tab reaches is scrolled onto the screen, and clear of the card and of **Shove!** Tab goes
  straight to a sheet's buttons. A card scrolls inside itself if it would leave no room for that.
- The map is at least 240 pixels high, unless the window is lower, and is never higher than the
  window. Where the notebook is beside it and there isn't room for all that's under it, the map's
  side of the page scrolls separately. On a low phone, **Shove!** keeps to a corner, off the dial.
- In forced colors, the tree's lines take the theme's color, and a chosen species is marked on its
  name. The bars, the key to the habitats and both canvases keep their own colors.
- Where the notebook is beside the map, toasts go at the notebook's foot, clear of the goals' **Aim**
  buttons.

### Limits

- Volcanoes that have grown together stay separate islands, even when one lies wholly inside
  another. So a flock can live, and starve, on an old volcano within a newer one's shore, as on Alba
  in Duna (heading 270, speed 20 and spin 30, at 15 million years). Its name or its star can then
  fall on the newer island, and its card can say "under water" where that island's land is.
- In a tightly curled chain, "hotspot" can be written on an island.
- On a small map, a name that has moved can be some way from a sunken volcano that lies under the
  scale or the legend. Very rarely, on a phone, two names overlap by a few pixels, whether or not
  one has moved.
- If there's no room near the star for "arose here", it's left out. That hasn't been seen on a map
  of 320 by 318 pixels or more.
- On a small phone, the zoom button can cover the star. **Skip to the end** drops to a row of its
  own there, and a long card can cover part of it.
- A hurried flight can be too quick to see. About one shove in 90 has one that lasts a single tick.
- An ending may name an island that could only have been a stepping stone, or a dead end.
- The dashed flying range is slightly generous, so a shore that's a kilometer or so inside it can be
  out of range.
- On a very large screen, a click on the tip of a headland can miss its island.
- A goal stays won even if the rules have since changed, so its **Aim** may no longer meet it.
- If one saved goal can't be read, none is shown, with no notice, and the next win starts a new list.

## The rules, and how they're checked

### Proved of the history

These hold for every shove and every tick. The files are in site/src/rules.

| Rule | Where |
|-|-|
| A volcano rises only while it erupts, and erupts only while its summit is within 40 km of the hotspot. Only the first has risen before the shove. | volcano.stet, chain.stet |
| Volcanoes keep their birth order: they're listed in it, and each goes quiet before the next is born. | chain.stet |
| Every volcano has a name, and the names' first letters run from A in birth order. | chain.stet, names.stet |
| The longer a volcano erupts, the taller it gets. Afterward it gets lower in every tick, by 15 m at most. An island takes about a tick to sink for each 15 m of its peak. | volcano.stet |
| Finches live only on islands that are above water, and high enough for their food. | lineage.stet |
| A band feeds one flock at a time. A flock lasts until its band wears away, or until it becomes a new species. | lineage.stet |
| Every flock but the founders arose on its island, or flew there from an island where its species was living. Both islands were then above water and within flying range, which is never over 95 km. | lineage.stet, flight.stet |
| Each of those flights counts as one crossing, and nothing else does. Both islands stay above water until it lands. | census.stet |
| A flight lands after 20 ticks, or sooner if its flock starves, sends out a flight or gives rise to a species, or if the island that it left is about to sink. It lands in the first such tick, so none of that happens while it's in the air. | census.stet |
| Every species but the founders has exactly one parent. The parent is older, and was living on the new species' island of origin. | lineage.stet |
| A species with no new food arises over 18 km from every flock of its parent that's alive once that tick is over. | lineage.stet |
| Every species begins as a flock on its island of origin, and never comes back once it has died out. A new species ends no flock except, at most, the one that it arose from. | lineage.stet |
| The family tree has one row for each species so far, below its parent's. A species is marked extinct exactly when it has no flock left. Every line of descent leads back to the founders. Working out the rows can't panic. | family.stet |
| The story has every event so far exactly once, and nothing else. It's in order of time, and within a tick, by kind of event. | story.stet |
| A species' journey is its own ancestors' flights, from Alba to its island of origin. Each is a real crossing that leaves, in a later tick, from where the one before landed. | journey.stet |
| A shove can't be changed once it's made, and its history is that shove's, played to the end. | turn.stet |

The proofs take the plate's track, the wind's effect on the range, and the formulas for a volcano's
height and shore as the code gives them. They don't say that there's a second volcano, that any
finch ever tries to fly, that a split or a flight gives way only when the 18 km call for it, or that
working out a history can't panic. The sections below cover those.

They're about the history, and not how the page shows it. So the tally, the cards, the tree's bars
and the story's sentences are only tested. So is that the page stops the story at the latest time
reached, and drops a shove only at **New shove** or a goal's **Aim**.

### Proved of the painters

These hold for every frame. The files are in site/src/paint. A frame's "layout" is the list of names
and their places that's worked out before any is written.

| Rule | Where |
|-|-|
| The side view writes a letter for every island that's above water, at that island's distance along the chain, and no other letter. | side_view.stet |
| A volcano's name goes in its usual place, or if a corner covers that, in one of the places that are tried round it. A volcano that's picked for a name gets it, unless it would overlap the island of origin's. | labels.stet, tags.stet |
| A chosen species' island of origin is named if its summit is in view. The layout has no other name overlapping that one. | labels.stet |
| If "arose here" is written, it overlaps no name in the layout. It's off the journey's arrowheads too, if any place that's tried has room. | marks.stet |
| The hotspot is named only while its center is in view. It always is then, unless the island of origin's name overlaps it, before or after either has moved. | labels.stet |
| No name reaches into the corners that are kept for the zoom button, the scale and the wind's legend, if the map is high enough for a name between them. | corners.stet, labels.stet, marks.stet |
| A name's middle is at least 38 pixels from the map's sides, and 10 from its top and bottom. | labels.stet, marks.stet |
| A chosen species has a ring for each island where it lives, and for no other. | marks.stet |
| Every crossing so far has a route, and there are no other routes. A flock wheels only while it lives, on an island that's above water, and not until its flight has landed or time has ended. No bird is drawn of a species that has died out. | finches.stet |
| Each flight of a chosen species' journey has a bold route and an arrowhead, and no other route is bold. | finches.stet |
| The map paints no slopes or smoke for a volcano that isn't born. | islands.stet |

These are about what the code asks to have drawn, and not the pixels. They rest on Stet's
experimental model of a page. They take a name to be at most 76 by 20 pixels, and judge overlaps by
a guess of 9 pixels a letter and 16 a line.

Every name in the layout is proved to be written. It isn't proved that each is written just where
the layout has it, or that names left out of the layout stay unwritten. The tests cover only part of
that.

These are only tested:

- That a flight has a bird on it, where that bird is, and that a flock wheels once it has landed.
- That the star and "arose here" are drawn at all.
- Which other volcanoes are picked for a name, and each name's color and usual place. Two that are
  picked can still overlap a little, as REVIEWS.md shows.
- That a moved name stays near its subject and off other names.
- That the corners are large enough for what's in them.
- How routes and arrowheads look, and how far an arrowhead reaches.
- That the painters are given the right time, zoom button, species and island of origin.

### Tried on every shove

These rest on floats or dice, and aren't proved. slow/every_shove.stet tries them on all 2,217,960
shoves, and test/shoves.stet on one heading for each speed and spin. Both run as native code, and a
page test checks on three shoves that the page's JavaScript gives the same tree.

- A history and its ending can be worked out with no panic. There are at least four volcanoes, and
  each that the end doesn't cut short becomes an island.
- At 3 cm a year or less, every peak but the last is over 2,800 m, and the mean gap is under 70 km.
  At 10 cm or more, those peaks are under 2,200 m, and the mean gap is over 80 km.
- Without spin, an older volcano is always farther from the hotspot.
- Every island's letter is inside the side view, even at its narrowest, from its birth to its
  sinking.
- In each quarter of a tick, lava shows up to an eruption's last tick, and not once the summit has
  left the ring. It's proved to be gone for good three ticks after the eruption.
- Each crossing is within range for the wind, as measured afresh on the map.
- A species arises only by taking up the next band's food, or as immigrants over 18 km from their
  kin, as measured afresh on the map.
- A flock settles for eight ticks before it has an offshoot.
- No two species have the same name.
- The story can be told with no panic, and each flight's distance is right to the kilometer. A
  journey's flights have each landed before the next sets off, and before the species arises.
- If the ending blames the distance, its figures are the nearest that any finch came to that island,
  and no flock ever had in range an island that would have saved it.
- If the ending says that finches didn't find an island, a settled flock had it in range, with its
  food on it. If it says that they were still settling in, no settled flock had a way out.

### Only tested

- The track, the wind and the formulas, against figures worked out by hand.
- That a split and a flight can share a tick when they're over 18 km apart, or the split is for a
  new food.
- How often the finches try things, and that a shove always ends alike. Three links' histories are
  pinned, so retuning the world fails a test.
- That no time passes before the shove, that the latest time reached is never behind the time
  shown, and that a journey has the map only during a pause. These are checked after each event of
  the page tests.
- The story's alphabetical order, how fast time plays, and that a journey's view holds all its arcs.
- The rest of what's shown: the map, the side view, the tree's layout, the story's list, the
  figures, the cards and their place on a phone, the goals and their saving, the toast's place and
  the link. Page tests read these back, the canvases by sampling their pixels. They tell the names on
  the map apart only by their widths and places.
- The map's height, that the card stays off it, and that the focus is in view, in windows from 280
  pixels high.
- The tree and the side view's heights in forced colors, dark and light. A page test can't turn
  those on, so test/high_contrast.mjs measures pictures from Chromium, which only emulates them.

The shapes of the smoke, the gusts and the portraits were only looked at. A drawn coast is a
rippled version of the round one that the rules measure from.

## The code

| In site/src | What's there |
|-|-|
| rules/ | The world and what's worked out from it, with no page in it. Read plate, chain, lineage and ecology in that order. |
| game.stet, trophies.stet, link.stet | The page's state, the saved goals and the address. |
| paint/ | The painters of the two canvases. |
| views/, app.stet | The markup and its handlers. |

The page uses Stet's look, icons, tabs, toasts, tooltips and extra/data_table. It leaves these:

- extra/tree_view draws an outline, and the family tree needs a time axis with lines between rows.
- extra/data_table isn't used for the story, which is a list of buttons in one fixed order.
- extra/zoomable takes over dragging, which here aims the shove, and the camera has to hold the
  hotspot still while the plate moves.
- widgets/shortcuts is for a list of commands, and the page has just one key, Escape.
