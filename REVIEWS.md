# Reviews

## 2027-01-08, of 8658434

I found no wrong figure, no panic, and no loss of data beyond what README.md describes. There's one small bug, in the layout.

### What I tried

I ran the built page in Chromium, with a mouse and with an emulated touch screen, but on no real phone.

- **Doing it twice:** a double click or tap on Mark as done, on a check, on a confirmation and on "it's as it was".
- **Keeping work:** typing and then pressing the plan, Undo and Redo, replacing a block and getting it back, full storage, a killed browser, and files that were cut short, doubled or had an id twice.
- **Rules that meet:** marking a wall that's half seen, remembered or confirmed, three years in a row, a loop of roofs that a third one feeds, and a cost that doesn't divide.
- **Edges:** odd heights and prices in English and French, plots of 200 m at the highest price, and dragging while zoomed or past the plan's edge.
- **Size and paper:** with 300 houses and 635 failing walls, opening the file took under 3 s and an entry under 1 s. Tables of over 100 rows scroll and print in full, and a long work party or plan runs on to the next sheet.

### Bug

1. **The Survey screen is wider than a phone that has a touch screen.** Open the example on one that's 360 pixels wide. It should fit, as the test "every screen fits a phone" expects of a window of that width. Instead the page is 392 pixels wide and scrolls sideways, and the Street tool is cut off at "Stre". It's 392 at 390 too. The report fits at both.

### For the owner to decide

I saw each of these, and none goes against README.md's rules as they're meant. The likeliest to hurt come first. Each starts from the example, unless it describes its own block.

1. **Should removing a house ask first, as cutting off one damaged meter does?** Remove Touré. The only warning is a passing notice about Undo, which a reload ends. The urgent rebuild of its wall with Maïga, at 279,000 F, becomes a replastering at 18,600 F that isn't urgent.
2. **Should "Not seen" ask before it takes findings back?** Grade Maïga's west wall Failing, and then press Not seen: a rebuild of 418,500 F goes without a question. The arrow keys do it in passing. On Kontao's west face, Left, Left, Right, Right ends on Worn again, but the material and thickness are gone, and so is the query about the bricks.
3. **Should a material and a thickness outlast a year in which they're left blank?** Start 2027, grade Kontao's west face Sound, and say that Traoré's side is as it was. Their bricks are no longer queried. Start 2028: "Molded mud brick, 45 cm thick" is gone for good.
4. **Should two walls, or two households, be able to have the same name?** A is 12 by 6 m at 0, 0 with a Failing south side, and B is 4 by 4 m at 4, 6. Two repairs read "A: south wall, facing undrawn ground", with the same area and price, and Mark as done asks about both in the same words. Likewise, rename Touré to Maïga, and the work party is "Maïga and Maïga".
5. **Should the page keep an earlier version from wiping a later year?** Start 2027, and change a remark in the version of 02eee54, at the same address. Back in this version, the year and the three walls under "Not seen again" are gone, with no warning, and the Block menu offers no copy.
6. **Should a mended wall's unseen side still offer last year's damage?** Start 2027, grade only Maïga's side of its wall with Touré Failing, and mark the wall as done. It stays under "Not seen again". "I looked, and it's as it was" on Touré's side then brings back the 279,000 F.
7. **Should a face that got worse be listed, if the other side was never seen?** Start 2027, and grade Cissé's face toward Nientao Failing. It was Sound in 2026, but isn't under "Since the last survey". It is among the urgent repairs.
8. **Should "back to back" lapse when houses stop touching on that side, as a confirmation does?** Say that A and B, side by side, stand back to back, and move B to A's south. Their new wall counts twice, though nobody said that of it.
9. **Should a move and a correction in one step ask first?** Take a 6 by 6 m house at 0, 0 that's Worn all round, and apply a west edge of 10 and a width of 7. Its north and south walls become unvisited, and 36,000 F becomes 18,000 F.
10. **Should a confirmation end for good once a face has changed?** Make Kontao's west face Sound, confirm its query, grade it Failing, and mark the wall as done. The query about the bricks opens and then closes by itself, since the faces read as they once did.
11. **Should a height of 3 m in an earlier file be asked for again?** It counts as entered, so water is followed across it and the survey is called complete, whether or not anybody measured it.

## 2027-01-08, a second review, of 1a079c5

The code is the same as in the review above, so I looked where that one didn't. I found two small bugs, and no panic or loss of data beyond what README.md describes.

### What I tried

I ran the built page in Chromium with no window, with a mouse, keys and an emulated touch screen.

- **The proved rules, in the browser:** 300 random blocks, against a separate model of README.md's rules. They had level roofs, missing heights, half-seen faces, memories and unchecked roofs. The totals, shares, work parties and trapped roofs all agreed, and so did the numbers of queries and of walls under each heading of "Since the last survey".
- **Random use:** about 4,800 presses, drags, entries and Undos. Every 60 or so, I checked the totals against the model, and that the survey opened unchanged as a file.
- **Two tabs:** one field in both, replacing the block during the other's work, and Undo in a tab that had been frozen or had come back by Back. Where both type in one field, the last to leave it wins. No other entry was lost.
- **Changing an entry:** a crack's width, a grade, a neighbor's size, a refused price or thickness, Ctrl+Z in a field or behind a question, and a double press that lands on the next page of the form.
- **Paper, files and hosting:** printing in dark mode, with long names and remarks, and in the middle of typing. A name in N'Ko, a slash in a block's name, a byte-order mark, plain HTTP, and no network.

### Bugs

1. **A report that's printed while a price is being typed doesn't add up.** In the example's report, type 12000 for Rebuild, and print from the browser without leaving the field. The paper should show the price that its figures use: either 12000 and a total of 611,300 F, or 7500 and 443,900 F. It shows 12000 per m², but 279,000 F for the rebuild of 37.2 m², and 443,900 F in all, with no warning. I saw this in Chromium's print to PDF, and couldn't try its print dialog. The page's own Print button saves the price first.
2. **A query says that there's no crack in a meter that nobody could see.** A is 8 by 6 m at 0, 0, and B is 4 by 6 m at 0, 6. Grade B's north face Damaged, widen B to 8 m, and press Not seen, which covers its meters 5 to 8. Give A's south face a gaping crack in meter 7. Nothing is known of B's side there, so the page shouldn't report a finding about it. Yet the form and the report both say "A crack gapes in meter 7 on the A side, but none shows there on the other", and the form offers "I looked again, and both are right".

### For the owner to decide

I saw each of these, and none goes against README.md. The likeliest to hurt come first. Each starts from the example, unless it describes its own block.

1. **Should correcting a grade overwrite meters that were recorded as not seen?** Take B's face from bug 2, which says "4 m not seen. Nobody let us in", and change Damaged to Sound. All 8 m are recorded as Sound with no question, and the face leaves "Still to find out". README.md says that a grade speaks for every meter, but SPEC.md says that a face nobody could see is never recorded as sound.
2. **Should courtyards that touch count as one?** An L-shaped yard has to be drawn as two. Make Goat yard 6 m deep, and draw a courtyard on the strip that's left. Tapo's damaged wall is no longer soaked or urgent, and Tapo leaves the work party. Split it at 4 m instead, and the one yard is billed for two drains, at 30,000 F.
3. **Should a damaged wall be put off while the roof above it is unchecked?** Start 2027, and say that Traoré's south face is as it was. Its broken spout is still recorded, but the repair reads "At replastering", under "Nothing that's been recorded is urgent". The roof is listed as still to find out, but nothing says that the wall's urgency depends on it.
4. **Should taking back a crack take back the grade that it forced?** On Maïga's Sound north face, mark a crack, make it gaping, and remove it. The face stays Failing, and the total goes from 443,900 F to 908,900 F. Passing through Gaping with the arrow keys does the same. The form does show Failing.
5. **Should a correction say when it hands damage to another household?** A is 12 by 6 m at 0, 0, and B and C are 6 by 6 m at 0, 6 and 6, 6, all 3 m high. The wall between A and B is Failing on A's side and Damaged on B's, and the one between A and C is Sound. Move the line between B and C 1 m west. The one question is about B's lost meter. One of A's Failing meters now faces C, so all 7 m of that wall are to be rebuilt. The total goes from 135,000 F to 270,000 F, and C's share from 0 to 78,750 F.
6. **Should the page open without a network?** It goes on working when the network drops, but a reload then gives the browser's error page, so the survey is out of reach until it's back. Opened from a folder, it says "This page doesn't run from a file". SPEC.md asks for no server, and README.md mentions neither limit.
7. **Should a new block keep the mason's prices?** Set Rebuild to 9000, and start a new block. The prices are the placeholders again, and the question doesn't mention them.
8. **Should Undo outlast a change in another tab?** Remove Touré in one tab, and change a price in another. The first tab's Undo is then disabled, while its notice still says "Undo brings it back".
