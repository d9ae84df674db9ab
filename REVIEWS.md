# Reviews

## 2027-01-09, after "Give each flight time to be seen"

A shove is (heading, speed, spin). Two small bugs were found. No panic or lost goal was seen, and
none of SPEC.md's rules was seen to break.

### What was tried

- In Chromium: seven window sizes from 320 by 568 to 1280 by 800, dark mode, Escape after a click on
  the map, a drag let go off the map, damaged links, copying a link after a second shove, two tabs
  that meet different goals, goals cleared and won back, and 120 random steps.
- Odd histories on the page: one species only, and the last finch dying at tick 399 and at 400.
- The rules, on 369,660 shoves: each kind of ending, ties within a tick, and very short flights.
  On a fifth as many, merged islands and the dashed flying range. All seven goals can be met.
- The map's layout, on 1,500 shoves at 14 times and two sizes: names on each other or on the wrong
  island, and islands or flying birds off the map.
- Four slips, planted in a copy, to see what the claims permit.

### Bugs

1. **A species is "cut off by the sea" from kin that live on the land next to it.** Shove
   (176, 24, 28), and wind to tick 355 (17.7 million years).
   - The page: the story says that the Alba ground finch flies from Duna to Faro, and next that the
     Coral ground finch arises from it. The card says "Cut off by the sea from the Alba ground
     finch", whose own card says that it lives on Faro. Faro's and Coral's shores meet.
   - The right answer: no such split. README.md says that a flock counts from the tick that it sets
     off, that flights come before new species within a tick, and that a species with no new food
     arises only over 18 km from its kin.
   - About one shove in 10,000 has kin within 18 km like this. (238, 22, -30) at tick 391 is
     another. Mending it would change those links' histories, so the owner may prefer to keep them.
2. **Two names are written over each other.** At 390 by 800, shove (108, 24, 0), and wind to tick
   250 (12.5 million years).
   - The page: the "E" of "Espuma" covers part of the last letter of "hotspot".
   - The right answer: only "hotspot". README.md says that one of two overlapping names is left out,
     and that the hotspot's comes first. Its limit is only for a name that has moved, on a map under
     390 pixels wide.
   - It's a few pixels, and was found once in the 42,000 maps.

### For the owner to decide

- **Nothing holds the painter to the names that were kept.** With `paint_names` changed to write
  the names that are dropped for overlapping the island of origin's too, `stet prove` and `stet test`
  both pass. The program is right today. The other three slips (no "arose here", no bird on a
  flight, and every bar of the tree running on to the time shown) pass the proofs, and tests catch
  them.
- **A hurried flight can be too quick to see.** About one shove in 90 has a flight of one tick,
  which is 0.08 seconds, as from Brisa to Alba at tick 160 of (285, 20, -25).
- **The ending can name an island that wouldn't itself have saved them.** In (113, 73, 2), the last
  finch starves at 8.0 million years, and "Coral came within range, but none of them found it in
  time". Coral sank at 7.9. In about one shove in 20, the island that's named is too low to feed
  any finch by then.
- **A tightly curled chain is hard to read.** At the end of (201, 22, -23), "hotspot" is written on
  Coral. The Brisa cactus finch's star is on Faro's lava, since Faro has grown over sunken Brisa.
  About one shove in 150 has an island wholly inside another, which README.md gives as a limit.
- **The dashed flying range is slightly generous.** At tick 340 of (138, 21, 21), Espuma's shore is
  over 1 km inside Brisa's line, and is out of range. No case of 2 km was found.
- **At 320 by 568,** Skip to the end drops to a row of its own, and after Show journey a long card
  covers part of it.

## 2027-01-09, a second look at the same code

Three bugs were found, all in how the page is shown on screens that the first review didn't try. No
panic or wrong history was seen.

### What was tried

- In Chromium, with real mouse, key and touch events: phones held sideways, tablets, windows up to
  2560 by 1300, large fonts, forced colors, Tab through the tree, double clicks, a right click during
  a drag, clicks all over the drawn land, three shoves running on a phone, and odd links.
- Storage that's blocked or full, and saved goals with one bad entry among good ones.
- The page's JavaScript against native code, on 40,000 shoves. Volcanoes, flocks and endings all
  agreed.
- The endings against their histories, on 147,864 shoves. The largest tree among those, (214, 73,
  -12) with 42 species, plays at over 55 frames a second.
- "arose here", on 72,228 phone maps, with and without Show journey. It always found room.

### Bugs

1. **In high contrast, the family tree shows the wrong parents.** Turn on forced colors, as Windows'
   contrast themes do (here, Chromium's emulation of them). At 1280 by 800, shove (65, 60, 9), and
   skip to the end.
   - The page: no species has a bar, and 11 of the 28 lines of descent start in the wrong row. The
     Alba cactus finch hangs from the Coral ground finch, and the Faro ground finch from the Humo
     ground finch.
   - The right answer: they hang from the Alba ground finch and the Espuma ground finch, as their
     cards say. In ordinary colors, all 28 do start at their parents.
2. **On a phone held sideways, the card hides the end of the journey.** At 844 by 340, which allows
   for a browser's bars, shove (0, 40, 0), skip to the end, choose the Humo parrot finch, and press
   Show journey.
   - The page: the card covers the lowest 60 of the map's 272 pixels. Humo, the star, "arose here"
     and most of the last flight are under it until the page is scrolled. Closing the card ends the
     journey. At 800 by 280, it covers 120 pixels.
   - The right answer: the whole journey in view. README.md says that Show journey fits the map to
     it, and brings "the map first" if there isn't room for everything. It also keeps the card at
     the screen's foot, and here that rule wins.
3. **The keyboard's focus goes out of sight behind the card.** At 800 by 600, shove (65, 60, 9), skip
   to the end, choose the Alba ground finch in the tree with Enter, and press Tab eight times.
   - The page: the focus is on the Iris ground finch, wholly behind the card, and the page doesn't
     scroll. That's so for 8 of the 28 rows, and for 22 at 853 by 533, which is a 1280 by 800 window
     zoomed to 150%.
   - The right answer: the row that has the focus is in view, so that the player can see what Enter
     will choose.

### For the owner to decide

- **A volcano can be "under water" on dry land.** In (258, 24, 30) at tick 355, Faro's card says
  "1,500 m under water", while its ring is on Coral's land. At 358, it "rises from the sea" there.
  It's about one shove in 2,000. README.md's limit covers the merging, but not these words.
- **The zoom button can cover the star.** At 320 by 568 on a touch screen, it does after Show journey
  for the Faro parrot finch, at the end of (94, 46, -16). Only names are kept out of that corner.
- **A large phone held sideways gets the wide layout.** At 932 by 340, the map is 129 pixels high,
  and the dial's N and S are cut off.
- **On a very large screen, a click on a headland can miss.** At 2560 by 1300, in (270, 20, 0) at
  tick 40, the tip of Alba's northeast coast chooses nothing. None missed at 1920 by 1000.
- **One unreadable saved goal hides all the others.** The page shows "0 of 7 met" with no notice, and
  the next win starts a new list. The old text stays in storage as `goals.unread`. This was seen only
  by editing the storage, but renaming a goal could lead to it.
