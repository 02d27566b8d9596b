# Reviews

## 2027-01-08, of 8658434

I found no wrong figure, no panic, and no loss of data beyond what README.md describes. There's one small bug, in the layout.

### What I tried

I ran the built page in Chromium, with a mouse and with an emulated touch screen, but on no real phone.

- **Doing it twice:** a double click or tap on Mark as done, on a check, on a confirmation and on "it's as it was".
- **Keeping work:** typing and then pressing the plan, Undo and Redo, replacing a block and getting it back, full storage, a killed browser, and files that were cut short, doubled or had an id twice.
- **Rules that meet:** marking a wall that's half seen, remembered or confirmed, three years in a row, a loop of roofs that a third one feeds, and a cost that doesn't divide.
- **Edges:** odd heights and prices in English and French, plots of 200 m at the highest price, and dragging while zoomed or past the plan's edge.
- **Size and paper:** with 300 houses and 635 failing walls, opening the file took under 3 s and an entry under 1 s. Tables of over 100 rows scroll and print in full, and a long work party or plan runs on to the next sheet.

### Bug

1. **The Survey screen is wider than a phone that has a touch screen.** Open the example on one that's 360 pixels wide. It should fit, as the test "every screen fits a phone" expects of a window of that width. Instead the page is 392 pixels wide and scrolls sideways, and the Street tool is cut off at "Stre". It's 392 at 390 too. The report fits at both.

### For the owner to decide

I saw each of these, and none goes against README.md's rules as they're meant. The likeliest to hurt come first. Each starts from the example, unless it describes its own block.

1. **Should removing a house ask first, as cutting off one damaged meter does?** Remove Touré. The only warning is a passing notice about Undo, which a reload ends. The urgent rebuild of its wall with Maïga, at 279,000 F, becomes a replastering at 18,600 F that isn't urgent.
2. **Should "Not seen" ask before it takes findings back?** Grade Maïga's west wall Failing, and then press Not seen: a rebuild of 418,500 F goes without a question. The arrow keys do it in passing. On Kontao's west face, Left, Left, Right, Right ends on Worn again, but the material and thickness are gone, and so is the query about the bricks.
3. **Should a material and a thickness outlast a year in which they're left blank?** Start 2027, grade Kontao's west face Sound, and say that Traoré's side is as it was. Their bricks are no longer queried. Start 2028: "Molded mud brick, 45 cm thick" is gone for good.
4. **Should two walls, or two households, be able to have the same name?** A is 12 by 6 m at 0, 0 with a Failing south side, and B is 4 by 4 m at 4, 6. Two repairs read "A: south wall, facing undrawn ground", with the same area and price, and Mark as done asks about both in the same words. Likewise, rename Touré to Maïga, and the work party is "Maïga and Maïga".
5. **Should the page keep an earlier version from wiping a later year?** Start 2027, and change a remark in the version of 02eee54, at the same address. Back in this version, the year and the three walls under "Not seen again" are gone, with no warning, and the Block menu offers no copy.
6. **Should a mended wall's unseen side still offer last year's damage?** Start 2027, grade only Maïga's side of its wall with Touré Failing, and mark the wall as done. It stays under "Not seen again". "I looked, and it's as it was" on Touré's side then brings back the 279,000 F.
7. **Should a face that got worse be listed, if the other side was never seen?** Start 2027, and grade Cissé's face toward Nientao Failing. It was Sound in 2026, but isn't under "Since the last survey". It is among the urgent repairs.
8. **Should "back to back" lapse when houses stop touching on that side, as a confirmation does?** Say that A and B, side by side, stand back to back, and move B to A's south. Their new wall counts twice, though nobody said that of it.
9. **Should a move and a correction in one step ask first?** Take a 6 by 6 m house at 0, 0 that's Worn all round, and apply a west edge of 10 and a width of 7. Its north and south walls become unvisited, and 36,000 F becomes 18,000 F.
10. **Should a confirmation end for good once a face has changed?** Make Kontao's west face Sound, confirm its query, grade it Failing, and mark the wall as done. The query about the bricks opens and then closes by itself, since the faces read as they once did.
11. **Should a height of 3 m in an earlier file be asked for again?** It counts as entered, so water is followed across it and the survey is called complete, whether or not anybody measured it.
