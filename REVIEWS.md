# Reviews

## 2027-01-09, at 1083274

The built page was tried in Chromium. About 1,600 random edits, drags, swaps, undos and reloads, in English and German, agreed with a separate model on the margin, the cheapest cost and the first year of failure. Also tried: odd fractions, odd, doubled and cut files, pastes, two tabs, full storage, 5,000 and 150,001 points, a phone's width, and the gaps under Limits in README.md. Fractions showed no bug.

Unless it says otherwise, each case begins on the example "Level ground, 12 km". A survey's lines are given with spaces between them.

### Bugs, worst first

**1. Set point fells the trees on a row beside a mast, and a blocked link passes.**

- Input: open the survey `distance_km,ground_m,trees_m` `0,100,20` `12,100,20`, and put both antennas at 40 m. Under Points, the row at 0.050 km has trees of 20.0. Use Set point with Km 0.05 and Elevation 125, and leave Tree height blank.
- Right answer: the trees stay at 20.0, and it reads "Link fails, 6.3 m short", with A 47 m, B 26 m recommended. README.md says that Set point leaves a point's trees as they are if that field is blank. The table counts this row among its "points", and nothing tells it from the others. Typing 125 over the row's ground gives that answer, and Set point keeps the trees on the row at 0.120 km.
- What it did: the trees there became 0.0, and those from 0.01 to 0.1 km shrank too. It read "Link passes, 6.7 m to spare", recommended A 33 m, B 34 m, and said only "Set the point at 0.05 km."

**2. An earlier plan that's chosen can drop off the list, and then be lost.**

- Input: five times over, pick Two ridges and set antenna A, to 61 m, then 62 m, and so on to 65 m. Pick Salt flats, and set antenna A to 80 m. Under Earlier plans, choose the last entry, with A at 61 m. Press Undo, and reload.
- Right answer: the plan with A at 61 m is still listed. README.md says "One that's chosen stays on the list".
- What it did: that plan left the list as it was chosen, with no warning. After the Undo and the reload it's nowhere.

**3. Entering a survey from the other end can change the verdict, if a distance isn't whole meters.**

- Input: with both antennas at 23 m, open `distance_km,ground_m` `0,100` `0.5005,370.4` `1,600`. Then open the same ground from the other end, `distance_km,ground_m` `0,600` `0.4995,370.4` `1,100`.
- Right answer: the same verdict from both, by README.md's rule 3. By the files' own figures, there's 0.21 m to spare.
- What it did: the first read "Link passes, 0.4 m to spare", for $4,600, and the second "Link fails, 0.1 m short", for $4,700. A gentler path shows it too: `0,100` `1.0125,321.6` `2,500` passes, and fails from the other end. Surveys at 12.5 m steps have such distances.
- With 370.84 in the first file, the link is 0.23 m short by the file's own figures, and passes. README.md gives 0.15 m as the limit.

### For the owner to decide

README.md names the first three as limits.

1. **Should trees that grow at the edge of a wood be checked?** The miss can be far more than the other limits. Open `distance_km,ground_m,trees_m` `0,100,0` `5.88,100,0` `5.94,100,5` `6,125,0` `6.06,100,0` `12,100,0`, with both antennas at 45 m and a growth of 1. It passes with 6.7 m to spare, and lasts "100 years or more". Set a point that's on the same straight lines, at 5.988 km with ground 120 and trees 1, and it's 9.3 m short and fails in year 11.
2. **Should a shorter path be able to drop growing trees without a word?** Open `distance_km,ground_m,trees_m` `0,100,0` `5.9,100,0` `6,100,20` `6.001,121,0` `6.1,100,0` `12,100,0`, with both antennas at 35 m and a growth of 0.5. It's 8.3 m short. Mistype the length as 1.2, and correct it to 12. The trees are gone, and it passes with 0.7 m to spare.
3. **Is 10 m close enough beside a mast at a low frequency?** At 0.1 GHz, on ground that falls 4.5 m in the first 10 m, a passing antenna at 1 m was 0.7 m short at 4 m from its mast. That's within the stated limit, but the page itself doesn't mention one.
4. **Should Set point's blank Tree height mean bare ground at a new distance?** In bug 1's unbroken wood, a point at 6.05 km and 115 m raises the ground by 15 m, and the link still has 6.7 m to spare. Under the wood's trees it would fail.
5. **Should a paste that has distances in it be refused?** On Two ridges, paste the rows `0 100`, `2 150` and `4 300` from a spreadsheet onto Km at 0. The elevations land at 0, 0.01 and 0.02 km. The table says only "Changed 3 cells. 3 cells can't be edited."
6. **Should the table take a decimal comma?** In German, its cells refuse 12,5, typed or pasted, though Set point takes a comma.

## 2027-01-09, at 88b82e6

This looked where the review above didn't, again at the built page in Chromium. The code is the same, so that review's bugs still stand.

Tried: typing, sorting, copying and leaving an edit in the table; a paste of 5,000 rows, which took 2.5 s; emulated touch; entries left unfinished; the browser's own undo and Back; dropped files; quotes and line ends in surveys; and figures in seven locales. On 150 random plans out to the ends of the ranges, a separate model agreed with every margin and allowance in the CSV, the recommendation's cost with and without allowances, and the edge of the trade plot's green. Each of those CSVs opened again with the same answer and names.

Each case begins on the example "Level ground, 12 km". A survey's lines are given with spaces between them.

### Bugs, worst first

**1. A figure that's typed on a row beside a mast is lost if the row already showed it, and a blocked link passes.**

- Input: open the survey `distance_km,ground_m` `0,100` `0.1,160` `0.2,100` `12,100`. Under Points, the row at 0.050 km has ground of 130.0. Type 130 over that, and press Enter. Then type 110 over the ground at 0.100 km, and press Enter.
- Right answer: the ground at 0.050 km stays at 130.0, and it reads "Link fails, 6.3 m short", with A 32 m, B 5 m recommended. README.md says that such a place "becomes a point if it's typed over". Pasting the 130 gives that answer, and a typed 130.1 is kept too.
- What it did: the 130 became 105.0, without a word. It read "Link passes, 11.7 m to spare", and recommended A 13 m, B 14 m. Trees are lost in the same way.

**2. Done throws away a figure that the table can't take, and says nothing.**

- Input: under Points, type 130.25 over the ground at 0.500 km, and click Done. Clicking outside the sheet does the same.
- Right answer: she's told that it wasn't kept, since a hill that she has entered is missing from the verdict. README.md says "A field that refuses a figure gives its range and its decimals". Clicking another cell does say that it wasn't kept. Done keeps a figure that's valid, and with 130.2 the link is 9.5 m short.
- What it did: the sheet closed, with no message before or after. The ground stayed at 100.0, and it read "Link passes, 11.7 m to spare".

**3. On a touch screen, a drag is judged without the figure that was just typed.**

- Input: with touch, at 1024 by 1366, tap Frequency and type 0.9 in place of 11.000. Without pressing Enter, drag antenna A up to 32 m with a finger, and let go.
- Right answer: "Link fails, 7.5 m short", with A 36 m, B 36 m recommended. The page shows 0.9 GHz, and she has gone on to the drag. With a mouse, the same drag takes the entry first.
- What it did: with 0.9 in the field, it read "Link passes, 14.8 m to spare", and recommended A 13 m, B 14 m. Those are the answers for 11 GHz. They stayed until a button was tapped. A survey error is left out in the same way, and so is the frequency in a drag on the trade plot or with Hills. This was Chromium's emulated touch, and not a real tablet.

### For the owner to decide

1. **Should a drop of several files be refused?** Change a plan, and drop six surveys at once. Each replaces the one before, so the plan is pushed off Earlier plans with no warning, and a reload then loses it. Rule 4 may be meant to cover this. The five that are left all have the same label, if the surveys are the same length.
2. **Should a name that runs over several lines be warned of?** Open `distance_km,ground_m,name` `0,100,Farm` `5,100,"` `6,140,"` `12,100,Mill`, which has ditto marks written by hand. By CSV's rules, the row at 6 km is part of a name. So the hill is gone, the page says "Opened", and a link that's 28.3 m short passes with 11.7 m to spare.
3. **Should an unfinished entry carry over to a plan that's dropped on the page?** Type 5 in Path length without pressing Enter, and drop a saved plan of 24 km. At the next click, the opened plan is squeezed to 5 km. Undo takes that back.
4. **Should a frequency of 7.125 GHz be easier to enter in German?** Both 7,125 and 7.125 are refused as unclear, though the field takes three decimals and shows 11.000. Its message does offer 7,1250, which works.
