# Shove an Ocean Plate

This is a game about how a chain of islands gets its birds. You give a tectonic plate one push and a
spin, and watch twenty million years go by. A fixed hotspot stamps out islands, which wear down and
sink. Finches have to keep hopping to the new ones, and they leave a map of their crossings and a
family tree. It's a toy, and its numbers were chosen for play.

It's a web page written in Stet. Stet's pages are experimental, and this one has been tried only in
Chromium.

## Run it, and play one shove

You need Stet, and Node 22.15 or later. Run this in the project's folder.

    stet run --watch

1. Open <http://127.0.0.1:8080/?heading=65&speed=60&spin=9>. That aims the plate northeast at 6 cm a
   year, with a little spin to the right.
2. Press **Shove!** Islands start to rise, and finches fly to them.
3. Press **Skip to the end**. The card under the map says "One flock became 29 species, with 8 still
   living on 4 islands."

A shove always ends the same way, so the link button shares a whole history. Press **New shove** to
try one of your own.

- **Aim.** Drag on the ocean for direction and speed, and slide the blue knob for spin, or use the
  three sliders. The dotted path and the side view show what to expect.
- **Watch.** It takes 32 seconds, or less if the finches die out, since time then plays four times
  as fast. You can pause, wind back and forth, or skip to the end.
- **Read the story.** The notebook, which is beside the map or below it, has a Story tab that lists
  what has happened. Choose an entry to go to that moment.
- **Look closer.** Choose an island, on the map or in the table, for its story and a finch's flying
  range from it. Choose a species in the tree for its parent, its origin and its homes, and the
  journey that brought its ancestors there. **Show journey** fits the map to that. Escape closes the
  card.
- **Try for the goals.** There are seven. They count when you reach the end, and the browser keeps
  them. If its storage is full, the page says so, and tries again at each end until it's closed.

## The brief's three rules

The brief is in SPEC.md, and its three rules are proved for every shove and every moment.

1. **Islands grow only above the hotspot, and keep their birth order.** A volcano rises only while
   it erupts, and erupts only while its summit is within 40 km of the hotspot. Only the first has
   risen before the shove. Volcanoes are listed in birth order, and each goes quiet before the next
   is born. (Proved in volcano.stet and chain.stet.)
2. **Finches cross only between islands that are above water together and within flying range.**
   Every flock but the founders arose on its island, or made such a flight from an island where its
   species was living. The range is never over 95 km. (Proved in lineage.stet and flight.stet.)
3. **Every new species has exactly one parent species and an island of origin.** The parent is
   older, and was living on that island, where the new species begins as a flock. (Proved in
   lineage.stet.)

## The other rules

These were decided where the brief is silent. A rule that ends with "Proved" holds for every shove
and every tick, or for every frame if it's about the map or the side view. The others are not
proved. [What the proofs leave out](#what-the-proofs-leave-out) and
[What is only tested](#what-is-only-tested) say how far to trust each kind.

### The plate and the islands

- Time passes in ticks of 50,000 years. The plate loses 40% of its speed by the end, and keeps its
  spin.
- A shove can't be changed once it's made, and its history is that shove's, played to the end.
  (Proved in turn.stet.)
- Every volcano has a name, and the names' first letters run from A in birth order. (Proved in
  chain.stet and names.stet.)
- The longer a volcano erupts, the taller it gets. Afterward it gets lower in every tick, by 15 m at
  most, so an island takes about a tick to sink for each 15 m of its peak. (Proved in volcano.stet.)
- Islands needn't sink in their birth order, since a tall one lasts longer. A volcano erupts once,
  and stays quiet even if a spin brings it back over the hotspot.
- Lava and smoke are gone by the time that the summit leaves the hotspot's ring, and don't return.
  (lava.stet proves only that they're gone for good three ticks after the eruption.)

### Flocks and species

- The first island, Alba, and one flock of ground finches on it, are there at the shove. Those
  founders are the only species with no parent. (Proved in lineage.stet.)
- An island has up to five bands of habitat, by its height, and each has its own food.
- Finches live only on islands that are above water, and high enough for their food. A band feeds
  one flock at a time. A flock lasts until its band wears away, or until it becomes a new species.
  (Proved in lineage.stet.)
- A new flock settles for eight ticks before it explores or has any offshoot.
- A species arises when a flock takes up the food of the next band, or when immigrants are cut off
  from their kin. That, and finding an island that's in range, are left to dice that the shove
  seeds.
- A species with no new food arises only over 18 km from every flock of its parent that's alive once
  that tick is over, even one that sets off in that tick. (Proved in lineage.stet.)
- Flocks take their turns in a tick from the oldest on. If a split and a flight would break the
  18 km rule together, the one whose turn is later doesn't happen.
- A new species ends no flock except, at most, the one that it arose from. A species never comes
  back once it has died out. (Proved in lineage.stet.)
- The family tree has one row for each species so far, below its parent's. A species is marked
  extinct exactly when it has no flock left. Every line of descent leads back to the founders, and
  working out the rows can't panic. (Proved in family.stet.)

### Flights

- Flying range is measured from shore to shore. It's 95 km with the trade wind, which blows west,
  and 45 km against it.
- Each flight that founds a flock counts as one crossing, and nothing else does. (Proved in
  crossing.stet.)
- A flock counts from the tick that it sets off.
- A flight lands after 20 ticks, unless it's hurried. It lands sooner, in the first such tick, if
  its flock starves, sends out a flight or gives rise to a species, or if the island that it left is
  in its last tick above water. So no flock does any of those in the air, and both islands stay
  above water until it lands. (Proved in crossing.stet.)
- The end of the twenty million years doesn't hurry a flight. Any that's still in the air is then
  drawn as finished.
- The map has a route for every crossing so far, and no other route. A flock wheels only while it
  lives, on an island that's above water, and not until its flight has landed or time has ended. No
  bird is drawn of a species that has died out. (Proved in finches.stet.)
- A bird covers the same share of the way between the two summits in each tick. Its route bows out,
  so on the screen it's quicker at the ends of the arc than in the middle. Once it has landed, its
  flock wheels round the new island.

### The story and the ending

- The story has every event so far exactly once, and nothing else. It's in order of time, and within
  a tick, by kind of event. (Proved in story.stet.)
- It opens with the founders. Then, within a tick, islands rise, finches fly, species arise, species
  die out and islands sink, and entries of one kind go alphabetically. A flight's distance is from
  shore to shore as it sets off, rounded up.
- The list stops at the latest time reached in this shove. Winding back and **Replay** keep the
  list, and dim what's later than the time shown.
- The list scrolls by itself to the time that's shown, and the page doesn't. Choosing an entry
  leaves the list where it is.
- The ending says that finches didn't find an island only if a settled flock had it in range, with
  its food on it. If only a settling flock had a way out, it says that they were still settling in.
- If the ending blames the distance, its figures are the nearest that any finch came to that island,
  and no flock ever had in range an island that would have saved it.

### Journeys

- A species' journey is the flights of its own ancestors, flock by flock, from the founders on Alba
  to the flock that it arose from on its island of origin. It's unbroken: each flight is a real
  crossing that leaves, in a later tick, from where the one before landed. (Proved in journey.stet.)
- While a species is chosen, each flight of its journey has a bold route and an arrowhead, and no
  other route is bold. Each island where it lives has a ring, and no other does. (Proved in
  finches.stet and marks.stet.)
- The arrowheads are partway along the flights. The species' own crossings look as usual, and other
  routes fade, though not the birds on them.
- **Show journey** pauses, and lasts until you play, wind, press the zoom button, or change or close
  the choice. The zoom button then only goes back to the view that you had, and is labeled for that.

### The map's names

- A name's usual place is on the outside of the chain's curve.
- Where two names' usual places overlap, only one is picked. A chosen species' island of origin
  comes first, then the hotspot, and then the younger island.
- A volcano's name goes in its usual place. If that's in a corner that's kept for the zoom button,
  the scale or the wind's legend, it goes in one of the places that are tried round the volcano. A
  volcano that's picked for a name gets it, unless it would overlap the island of origin's. (Proved
  in labels.stet and tags.stet.)
- A chosen species' island of origin is named whenever its summit is in view. Any name that would
  overlap that one is left out of the layout, even the hotspot's. (Proved in labels.stet.)
- The hotspot is named only while its center is in view. It always is then, unless the island of
  origin's name overlaps it, before or after either has moved. (Proved in labels.stet.)
- A star marks the island of origin, and "arose here" moves round it to find room. The hotspot's
  name moves round the hotspot, as a volcano's does.
- If "arose here" is written, it overlaps no name in the layout. It's off the journey's arrowheads
  too, if any place that's tried has room. (Proved in marks.stet.)
- No name reaches into those corners, if the map is high enough for a name between them. A name's
  middle is at least 38 pixels from the map's sides, and 10 from its top and bottom. (Proved in
  corners.stet, labels.stet and marks.stet.)

### The islands on the two canvases

- The map paints no slopes or smoke for a volcano that isn't born. (Proved in paint/islands.stet.)
- The side view shows every island, on one scale for all shoves and times. It straightens the chain
  out, so with spin its distances aren't the map's.
- The side view writes a letter for every island that's above water, at that island's distance along
  the chain, and no other letter. (Proved in side_view.stet.)

### The page's layout

- The map is at least 240 pixels high, unless the window is lower, and is never higher than the
  window. Where the notebook is beside it and there isn't room for all that's under it, the map's
  side of the page scrolls separately. On a low phone, **Shove!** keeps to a corner, off the dial.
- On a phone, the card is between the timeline and the side view. Once the card's place has been
  scrolled past, the side view grows to fill it.
- While a chosen card's place is off the screen, even partly, the card stays at the screen's foot.
- Choosing an entry or **Show journey** brings the whole map into view, and as much as fits of
  what's under it. The card then covers none of the map until the next choice, even if reading it
  takes a scroll. Down in the notebook, it's still at the screen's foot.
- Where the notebook is beside the map, toasts go at the notebook's foot, clear of the goals'
  **Aim** buttons.

### The keyboard and forced colors

- Whatever Tab reaches is scrolled onto the screen, and clear of the card and of **Shove!** Tab goes
  straight to a sheet's buttons. A card scrolls inside itself if it would leave no room for that.
- In forced colors, the tree's lines take the theme's color, and a chosen species is marked on its
  name. The bars, the key to the habitats and both canvases keep their own colors.

## Limits

- Volcanoes that have grown together stay separate islands, even when one lies wholly inside
  another. So a flock can live, and starve, on an old volcano within a newer one's shore, as on Alba
  in Duna (heading 270, speed 20 and spin 30, at 15 million years). Its name or its star can then
  fall on the newer island, and its card can say "under water" where that island's land is.
- In a tightly curled chain, "hotspot" can be written on an island.
- On a small map, a name that has moved can be some way from a sunken volcano that lies under the
  scale or the legend.
- Very rarely, on a phone, two names overlap by a few pixels, whether or not one has moved. "Espuma"
  and "hotspot" do at 390 by 800 (heading 108, speed 24 and spin 0, at 12.5 million years).
- If there's no room near the star for "arose here", it's left out. That hasn't been seen on a map
  of 320 by 318 pixels or more.
- On a small phone, the zoom button can cover the star. **Skip to the end** drops to a row of its
  own there, and a long card can cover part of it.
- A hurried flight can be too quick to see. About one shove in 90 has one that lasts a single tick.
- An ending may name an island that could only have been a stepping stone, or a dead end.
- The dashed flying range is slightly generous, so a shore that's a kilometer or so inside it can be
  out of range.
- On a very large screen, a click on the tip of a headland can miss its island.
- A goal stays won even if the rules have since changed, so its **Aim** may no longer meet it.
- If one saved goal can't be read, none is shown, with no notice, and the next win starts a new
  list.

## What the proofs leave out

The proofs in site/src/rules are about the history, and not how the page shows it. They take the
plate's track, the wind's effect on the range, and the formulas for a volcano's height and shore as
the code gives them. They don't say that there's a second volcano, that any finch ever tries to fly,
that a split or a flight gives way only when the 18 km call for it, or that working out a history
can't panic.

The proofs in site/src/paint are about what the code asks to have drawn, and not the pixels. They
rest on Stet's experimental model of a page. They take a name to be at most 76 by 20 pixels, and
judge overlaps by a guess of 9 pixels a letter and 16 a line.

A frame's layout is the list of names and their places that's worked out before any is written.
Every name in it is proved to be written. It isn't proved that each is written just where the layout
has it, or that names left out of the layout stay unwritten, and the tests cover only part of that.

## What is only tested

Every rule above that isn't marked as proved is only tested, and so is all that follows here.

**These are tried on every shove,** since they rest on floats or dice. slow/every_shove.stet tries
all 2,217,960 shoves, and test/shoves.stet one heading for each speed and spin. Both run as native
code, and a page test checks on three shoves that the page's JavaScript gives the same tree.

- A history, its story and its ending can be worked out with no panic. There are at least four
  volcanoes, and each that the end doesn't cut short becomes an island.
- At 3 cm a year or less, every peak but the last is over 2,800 m, and the mean gap is under 70 km.
  At 10 cm or more, those peaks are under 2,200 m, and the mean gap is over 80 km.
- Without spin, an older volcano is always farther from the hotspot.
- Every island's letter is inside the side view, even at its narrowest, from its birth to its
  sinking.
- In each quarter of a tick, lava shows up to an eruption's last tick, and not outside the ring.
- No two species have the same name.
- A journey's flights have each landed before the next sets off, and before the species arises.
- The rules above hold for the flying range, settling in, why a species arises, a flight's distance
  in the story, and what the ending blames. Distances are measured afresh for this.

**The rest of the history is tested on some shoves.**

- The track, the wind and the formulas are compared with figures worked out by hand.
- A split and a flight can share a tick when they're over 18 km apart, or the split is for a new
  food.
- A shove always ends alike, and the story's entries are in alphabetical order. Three links'
  histories are pinned, so a change in how often the finches try things fails a test.

**What the page shows is read back by tests.** They read the canvases by sampling pixels, and tell
the names on the map apart only by their widths and places.

- They cover the map, the side view, the tally, the cards, the tree's bars and layout, the story's
  list and sentences, how fast time plays, the goals and their saving, the toasts and the link.
- The painters are given the right time, zoom button, species and island of origin.
- A flight has a bird in the right place, and its flock wheels once it has landed. Routes and
  arrowheads look as they should, an arrowhead reaches no farther than is allowed for, and a
  journey's view holds all its arcs.
- The right volcanoes are picked for a name, and each name has its color and its usual place. A
  moved name stays near what it names, and off other names. The star and "arose here" are drawn, and
  the corners are large enough for what's in them.
- The page drops a shove only at **New shove** or a goal's **Aim**.
- No time passes before the shove, the latest time reached is never behind the time shown, and a
  journey has the map only during a pause. These three are checked after each event of a page test.
- The map's height, the card's place and the focus are tried in windows from 280 pixels high.
- A page test can't turn forced colors on. So test/high_contrast.mjs measures the tree and the side
  view's heights in pictures from Chromium, which only emulates them, in a dark theme and a light
  one.

The shapes of the smoke, the gusts and the portraits were only looked at. A drawn coast is a rippled
version of the round one that the rules measure from.

## Working on the code

These two commands prove the claims and run the tests. The page tests and test/high_contrast.mjs
need Chromium.

    stet prove
    stet test --scripts

After a change in site/src/rules, try every shove too. It takes about seven minutes on four cores.

    stet build slow/every_shove.stet && tmp/every_shove

| In site/src | What's there |
|-|-|
| rules/ | The world and what's worked out from it, with no page in it. Read plate, chain, lineage and ecology in that order. |
| game.stet, trophies.stet, link.stet | The page's state, the saved goals and the address. |
| card_place.stet, card_place.css | Where the card sits, in each of its states. |
| paint/ | The painters of the two canvases. |
| views/, app.stet | The markup and its handlers. |
| layout.tests, focus.tests | The tests of the whole page's layout, and of where Tab goes. Other tests are beside the code that they test. |
| helpers.tests | The shoves and the steps that the tests share. |

The page uses Stet's look, icons, tabs, toasts, tooltips and extra/data_table. It leaves these:

- extra/tree_view draws an outline, and the family tree needs a time axis with lines between rows.
- extra/data_table isn't used for the story, which is a list of buttons in one fixed order.
- extra/zoomable takes over dragging, which here aims the shove, and the camera has to hold the
  hotspot still while the plate moves.
- widgets/shortcuts is for a list of commands, and the page has just one key, Escape.
