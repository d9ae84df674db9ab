# Reviews

## 2027-01-09, after "Give each flight time to be seen"

A shove is (heading, speed, spin). Two small bugs were found. No panic or lost goal was seen, and
none of SPEC.md's rules was seen to break.

### What was tried

- In Chromium: seven window sizes from 320 by 568 to 1280 by 800, dark mode, Escape after a click on
  the map, a drag let go off the map, damaged links, copying a link after a second shove, two tabs
  that meet different goals, goals cleared and won back, and 120 random steps.
- Odd histories on the page: one species only, and the last finch dying at tick 399 and at 400.
- The rules, on 369,660 shoves: each kind of ending, ties within a tick, and very short flights.
  On a fifth as many, merged islands and the dashed flying range. All seven goals can be met.
- The map's layout, on 1,500 shoves at 14 times and two sizes: names on each other or on the wrong
  island, and islands or flying birds off the map.
- Four slips, planted in a copy, to see what the claims permit.

### Bugs

1. **A species is "cut off by the sea" from kin that live on the land next to it.** Shove
   (176, 24, 28), and wind to tick 355 (17.7 million years).
   - The page: the story says that the Alba ground finch flies from Duna to Faro, and next that the
     Coral ground finch arises from it. The card says "Cut off by the sea from the Alba ground
     finch", whose own card says that it lives on Faro. Faro's and Coral's shores meet.
   - The right answer: no such split. README.md says that a flock counts from the tick that it sets
     off, that flights come before new species within a tick, and that a species with no new food
     arises only over 18 km from its kin.
   - About one shove in 10,000 has kin within 18 km like this. (238, 22, -30) at tick 391 is
     another. Mending it would change those links' histories, so the owner may prefer to keep them.
2. **Two names are written over each other.** At 390 by 800, shove (108, 24, 0), and wind to tick
   250 (12.5 million years).
   - The page: the "E" of "Espuma" covers part of the last letter of "hotspot".
   - The right answer: only "hotspot". README.md says that one of two overlapping names is left out,
     and that the hotspot's comes first. Its limit is only for a name that has moved, on a map under
     390 pixels wide.
   - It's a few pixels, and was found once in the 42,000 maps.

### For the owner to decide

- **Nothing holds the painter to the names that were kept.** With `paint_names` changed to write
  the names that are dropped for overlapping the island of origin's too, `stet prove` and `stet test`
  both pass. The program is right today. The other three slips (no "arose here", no bird on a
  flight, and every bar of the tree running on to the time shown) pass the proofs, and tests catch
  them.
- **A hurried flight can be too quick to see.** About one shove in 90 has a flight of one tick,
  which is 0.08 seconds, as from Brisa to Alba at tick 160 of (285, 20, -25).
- **The ending can name an island that wouldn't itself have saved them.** In (113, 73, 2), the last
  finch starves at 8.0 million years, and "Coral came within range, but none of them found it in
  time". Coral sank at 7.9. In about one shove in 20, the island that's named is too low to feed
  any finch by then.
- **A tightly curled chain is hard to read.** At the end of (201, 22, -23), "hotspot" is written on
  Coral. The Brisa cactus finch's star is on Faro's lava, since Faro has grown over sunken Brisa.
  About one shove in 150 has an island wholly inside another, which README.md gives as a limit.
- **The dashed flying range is slightly generous.** At tick 340 of (138, 21, 21), Espuma's shore is
  over 1 km inside Brisa's line, and is out of range. No case of 2 km was found.
- **At 320 by 568,** Skip to the end drops to a row of its own, and after Show journey a long card
  covers part of it.
