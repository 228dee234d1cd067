# Radio Link Clearance

A page for planning a microwave link between two masts. It shows whether the beam's whole Fresnel zone clears the ground and the trees, over the earth's curve and in several air conditions. It names the controlling obstacle, plots the trade between the two heights, and recommends the cheapest pair that passes.

It's written in Stet, and runs in the browser with no server. Stet's pages are experimental, and this one has only been tried in Chromium.

    stet run --watch    # serves it at http://127.0.0.1:8080, with Node 22.15 or later
    stet test           # runs the tests
    stet prove          # proves the claims
    stet release        # writes the site to site/dist

## Using it

- **Drag an antenna** up its mast, or focus it and use the arrow keys. Dragging in the trade plot moves both. Escape cancels a drag. A figure that's still being typed is taken first, with a finger as with a mouse.
- **Shape the land** with Hills, Ground and Trees, or type exact figures under Points. Point at the picture to see the sum behind any point's margin, or focus the distance under it and use the arrow keys.
- **Enter** the frequency, the length, up to six air conditions, and each mast's height, price and taken positions. A k factor can be a decimal, or a fraction such as 4/3. A field that refuses a figure gives its range and its decimals, and one that's left blank gets its figure back.
- **Allow** for a survey error and for tree growth, under Allowances. The verdict then says what it allows for, and in which year the present heights first fail. The picture hatches the allowance on top of today's ground and trees. The recommendation also gives the cheapest pair without allowances, and the trade plot shades the pairs that pass only without them.
- **Open** a CSV survey with the columns `distance_km` and `ground_m`, and optionally `trees_m` and `name`. **Save** downloads the plan, or the points with their margins and allowances.

The plan is kept in the browser. The last 200 changes can be undone, until the page is reloaded or another tab changes the plan.

**Earlier plans** lists the last five plans that an example, a file or another earlier plan has replaced, newest first and none twice, in every tab. An untouched example isn't kept. Undo and Redo add nothing to the list. If the browser runs out of room, they give way to the current plan, oldest first, and a warning names them until it's dismissed. None gives way to a plan that wouldn't fit anyway.

## The rules

At a point that's d₁ from one mast and d₂ from the other:

    margin = sight line − ground − trees − allowance − d₁d₂ / 2kR − share × √(λd₁d₂ / (d₁ + d₂))

R is 6,371 km, and k is the air condition's k factor. A point clears if its margin is zero or more.

A k factor is from 0.2 to 100. It's either a decimal with up to two places, or two whole numbers from 1 to 999 with a slash between them, and any spaces around them. Anything else with a slash is refused, and no other field takes a fraction. A fraction is judged exactly, and is shown with its own two numbers and no spaces, so 8/6 stays 8/6.

A place's allowance is its survey error plus its trees' growth by the end of the service life. It comes off the margin whole, whatever the share of the zone.

| Figure | Takes | Starts at | |
|-|-|-|-|
| Survey error | 0 to 50 m, one decimal | 0 | How much higher the ground may really be, measured from the masts' feet. It's added at every place but those two |
| Tree growth | 0 to 5 m a year, two decimals | 0 | Unrounded, at every place that has trees, however low, and at a mast's foot too. Bare ground stays bare |
| Mature height | 1 to 500 m, one decimal | 30 | Trees stop there, and taller ones stay as they are |
| Service life | 0 to 100 whole years | 20 | Today is year 0 |

The four figures are part of the plan, and one that was saved without them has the starting figures. Swapping the ends, a new length and opening a survey leave them alone. The first year of failure counts the survey error, and looks past the service life, as far as year 100.

1. **A link passes only if every place that's checked clears under every entered air condition, in every year of the service life, with the ground higher by anything up to the survey error.**
2. **Recommended heights are whole meters at free mounting positions, and are the cheapest pair that passes with the allowances. Raising any of the four figures never makes it cheaper.**
3. **Swapping the two ends, or entering the survey from the other end, never changes the verdict or the first year of failure, whatever its distances.**
4. **A plan that an example or a file has just replaced can be brought back, or the page says that it can't.**
5. **Ground and trees are always shown, edited and saved as surveyed, so nothing is padded twice.**
6. **A fraction still reads as it was typed after Swap ends, Undo and Redo, a reload, saving and opening the plan, and coming back from Earlier plans.**
7. **A plan that was saved before there were fractions opens, and gives the answers that it did.**
8. **A figure that's entered counts in the verdict, or the page says that it doesn't.**
9. **A blank Tree height never lowers any trees.**

Between two points, the ground and the trees are straight lines. Every point is checked, and neighboring places that are checked are never further apart than:

- a hundredth of the path, so that a sparse survey can't hide the earth's bulge;
- either one's distance from its nearer mast, where the zone widens fastest, unless they're within 10 m of each other.

For the first, a survey's long gaps are filled with points. For the second, a gap that's too wide is also checked wherever it's 10, 20, 30, 50, 100, 200, 300, 500, 1,000 or 1,500 m from a mast. Those places aren't saved in a plan, so they follow any edit. The table, the CSV and the readout have them, and one becomes a point if it's typed over, a figure is pasted on it, or its CSV is opened.

Where the brief was silent, the page decides as follows.

- The share is 100%, the beam's full width, unless the planner lowers it for an air condition. The verdict gives every share that's been lowered.
- A fraction's leading zeros are dropped, so 04/03 reads 4/3. Going from 3/4 to 6/8 or 0.75 is a change to the plan, and a step to undo. A saved plan has a decimal in `k`, and a fraction in `k_fraction` in place of it.
- The controlling obstacle is the place with the least margin in meters, since it's the first to fail as both antennas come down. The ground at each mast's foot counts as a point, so an antenna has to be level with any trees there, or above them. "The earth's curve" is only named for bare ground that's close to the lowest on the path.
- The first year of failure names that year's obstacle by the same rule, so it may not be the verdict's. With no growth, no year is given.
- An allowance is judged unrounded, and is shown and saved to the nearest 0.1 m.
- The picture keeps to the chosen air condition as others come and go, and goes back to Worst case if that one is removed.
- A pair's cost is each antenna's height times its mast's price a meter. Of two pairs that cost the same, the one whose higher antenna is lower wins.
- Positions run from 1 m to the mast's top. An antenna can be tried at a taken one. The page then warns of it, and the verdict is still just about clearance.
- Distances are kept to the meter, and elevations and trees to 0.1 m. A survey's heights are rounded to the nearest. A margin is shown rounded against the link, so the figures beside it may add up 0.1 m differently.
- A survey's length is rounded to the nearest meter, and its other distances are stretched to match. **Each point then goes to the nearest meter, or to both if it's half way between two,** but never onto a mast's foot. Distances are read to twelve decimals, and half way means to the micrometer.
- A survey is refused if two points are on the same meter whichever end they're counted from. If others land on one meter, it gets their highest ground and their highest treetops, with at least 0.1 m of trees if any had trees. The meters beside it keep to the surveyed slopes.
- In a survey with semicolons, a comma is a decimal mark, and so is a point. It's refused, by line and column, if its distances, ground and trees use both, or have a point that might mark thousands, as in 1.500 but not 0.500. In any survey, a row of empty cells is passed over.
- A survey's other columns are passed over, and a warning that stays until it's dismissed names each one that has anything in it. If there's no `trees_m`, and another heading starts with "tree", the survey is refused. So is a plan with a field that the page doesn't know. `allowance_m` is never read, and is warned of unless the page saved the file.
- Set point keeps the trees that stand at that distance if Tree height is blank. Between two of the plan's own points, including those that fill a survey's gaps, they're the ones on the straight line, rounded up to 0.1 m. Type 0 to fell them. A blank Name keeps a point's name, which can be erased in the table.
- Leaving a cell keeps its entry, and so does closing the sheet. If the table can't take it, a notice says that it wasn't kept and what the column takes. Enter and Tab stay in the cell to have it mended. There's a notice too if the sheet closes on figures that Set point wasn't pressed for. Escape in the cell or the field drops its entry quietly.
- A paste keeps every figure in it. Each place that ground or trees are pasted or typed on becomes a point, even if no cell changes.
- A new path length stretches the profile. Paths run from 0.2 to 150 km, frequencies from 0.1 to 100 GHz, and masts up to 500 m.

It checks clearance only. It knows nothing of power, rain, reflections or interference.

## What's proved

These hold for every link that the page can hold, with three gaps that they share:

- They're about the places that are checked. Limits, below, says what can be missed between those.
- They're about the figures as the page keeps them, after a survey's distances are rounded to the meter and its heights to 0.1 m.
- They're about the calculations. That each control uses the right one, and that the page shows its answer, is only tested.

"The exact formula" is the one under The rules, with no rounding. The proofs use their own copy of it and of the allowance, in `guarantees.stet`.

**The verdict** (`clearance.stet`, `guarantees.stet`, `report.stet`)

- It's a pass exactly when no checked place's margin is negative in any air condition, and the controlling obstacle has the least margin of all.
- A margin is never more than the exact formula's, and is less than 4 mm below it. So a link that passes truly clears. One that truly clears with 3 mm to spare passes, and one with less may fail.
- A link that passes clears in every year of its service life, even if the ground between the masts is higher by anything up to the survey error.
- Only a k factor's value counts, so 3/4, 6/8 and 0.75 give the same margins.
- Raising an antenna never turns a pass into a failure.
- The table and the CSV have a line for each checked place. It gives the ground and trees as surveyed, the allowance, and the least margin in any air condition, rounded down. Some margin is negative exactly when the link fails.

**The first year of failure** is exact: the link passes in every year before it, and fails from then to year 100. It comes with that year's controlling obstacle. There's none only if every year from 0 to 100 passes (`lifetime.stet`).

**The places that are checked** include every point, run from one mast to the other, and keep to both spacings under The rules. At a place between two points, the ground and the trees are each on the straight line, or less than 0.1 m above it (`profile.stet`, `guarantees.stet`).

**The recommendation** (`trade.stet`, `guarantees.stet`)

- It's whole meters, on the masts, at no taken position, and passes. No such pair costs less, and there's no recommendation only if there's no such pair.
- That holds by the exact formula too, except that a pair with less than 3 mm to spare may be passed over.
- Raising any of the four allowances never makes it cheaper, or finds a pair where there was none. The pair without allowances comes from the same search, with every place's allowance at 0.
- A pair's cost is each height times its own mast's price, and a tie goes to the pair whose higher antenna is lower.
- The heights that the trade plot is drawn from divide the pairs that pass from those that fail, exactly.

**Swap ends** doesn't change the verdict, the margin, the first year of failure, the cheapest pair's cost, the air conditions or the four allowances (`guarantees.stet`, `link.stet`). If obstacles or pairs tie, a different one may be named. The other half of rule 3, entering the survey from the other end, is only tested as a whole, but see below.

**A survey's distances** (`whole_meters.stet`)

- A point is kept at the same places from either end.
- Those are within half a meter and a micrometer of its place on the stretched path, or are the first meter from a mast that it's closer to. Only the two feet are at the masts.
- A point that stands for several has the highest ground of any, and treetops that are as high as any and at most 0.1 m higher. It has trees if any of them had.

**Editing a plan** (`profile.stet`, `k_factor.stet`, `link.stet`, `mast.stet`, `plan.stet`, `guarantees.stet`)

- A profile runs in order from one mast to the other, with its points no more than a hundredth of the path apart.
- Any points that run in order from 0 to at least 0.2 km make a profile, and none of them is lost. A point that fills a gap has its ground and its trees each on the straight line, or less than 0.1 m above it.
- Setting a point keeps all those at other distances, and adds no other. It has the figures that were entered, and a blank keeps the trees or the name of a point at that very distance. Anywhere else, a blank gives the trees on the straight line between the neighboring points, or less than 0.1 m above it.
- A new length keeps both ends. Within a meter of each point's new place, there's a point whose top is at least as high today. That may be bare ground in place of trees that would have grown. It's only tested that no point comes out more than 0.1 m above the old ones around it.
- Adding or removing an air condition does just that, unless it would leave none or more than six. Changing one gives it the new figures, and leaves the others alone.
- Two numbers make a fraction exactly when each is from 1 to 999 and its value is from 0.2 to 100, and it keeps them both. Reading them from what's typed is only tested.
- An air condition that's written as JSON is read back the same, with a fraction's own two numbers.
- Marking a stretch as taken takes those positions, and no others.
- An antenna is never above its mast. Moving one changes nothing else, and a change to the link only moves an antenna that its mast has become too short for.

**Earlier plans** never has more than five, or one twice. Adding one puts it first, with the newest four others after it in their order (`earlier.stet`).

## What's checked as it runs

A plan from a file or from the browser's storage is checked each time that it's read, for its ranges, its profile's order and gaps, its number of air conditions and its antennas' heights. If it fails, it isn't used, and the page says so.

## What's only tested

- That a whole survey gives the same ground from the other end, or is refused from both. That includes reading its distances, finding the points that share a meter, and filling its gaps.
- The limits below on what's missed between two places, and on what rounding a survey can hide.
- That a blank Tree height lowers no trees on either side of its point.
- That a new length or a survey leaves the allowances alone, that an older plan opens with the starting figures, and that a paste or a typed figure is kept whole.
- That an entry under Points is kept or warned of however it's left, and that a finger's drag takes a field's entry first. Touch has only been tried as Chromium emulates it.
- That a fraction is shown as it was typed, fits its field, and comes back through Undo, a reload, a file and Earlier plans. Every k factor that could be saved before is read back as it was.
- That a k factor's decimal is read as another field's is, with the planner's own digits and decimal comma. Stet doesn't do that for a field that takes a fraction, so `k_entry.stet` does.
- The brushes, and reading and writing files, including how a survey's figures are rounded, which columns are warned of, and that a saved file opens again.
- That the fields, the table and the buttons change what they name, including freeing a taken stretch, and that each field says what it takes. Mark taken and Set point say so in the browser's own bubble, which no test can read.
- All that the page draws and says, including the obstacle's name, the readout's sum, its warnings, what's green, shaded or hatched, and that it follows a drag.
- That a replaced plan is added to Earlier plans, is stored, and comes back whole, and what gives way when there's no room.
- Dragging, undo and saving, including two fingers or two tabs at once.

## Limits

Nothing between two neighboring places is checked, and the zone's edge curves a little below the straight line there. So a link that passes can be short between them by up to 0.45 / √f + 0.05 / k meters, with f in GHz. In standard air that's 0.33 m at 2.4 GHz, 0.15 m at 18 GHz and 1.5 m at 0.1 GHz. Nor can the page know of an obstacle that the survey missed.

That limit takes the allowance as a straight line between two places too. At the edge of a wood, trees that stand between a wooded place and a bare one can outgrow it, so survey the edge with a point. And if a shorter path puts two points on the same meter, the one that's higher today is kept, whichever would grow.

A survey's heights round to the nearest 0.1 m, so a link that's up to 0.15 m short at a surveyed point, by the file's own figures, can pass. Trees under 0.05 m become bare ground, and don't grow.

If its distances aren't whole meters, a point can also move half a meter along the beam. The limit is then 0.15 + s / 2 + 0.13 / √f + 0.01 / k meters, where s is how far the sight line rises or falls in a meter. At 11 GHz in standard air, that's 0.2 m on a level link, and 0.45 m on one that climbs 500 m in a kilometer. For a point within half a meter of a mast, s counts whole. Between surveyed points, add the first limit above to either of these.

A link with 5,000 points, six air conditions and 500 m masts redrew about three times a second under a brush when it was measured, and half as often with allowances.

A survey may have 5,000 rows, unless the page saved it. A file may have 16 MB, which is room for a point at every meter with a name of 24 letters. The browser keeps about 5 MB, and the page says so if a plan won't fit. A browser that's killed can lose its last minute of changes.

- Choosing an earlier plan doesn't take it off the list, but the plan that it replaces is added. So choosing the oldest of five can drop it from the list.
- Six files that are dropped at once push the plan off Earlier plans, with no warning.
- A name that's just a quote, such as a ditto mark, runs on to the next quote, and can swallow a survey's rows.
- An unfinished entry in a field carries over to a file that's dropped on the page.
- A paste goes by rows, and not by any distances in it.
- The table refuses a decimal comma.

## The code

It's all in site/src, with each file's tests and styles beside it.

| | |
|-|-|
| The rules | `k_factor`, `physics`, `profile`, `whole_meters`, `mast`, `allowances`, `link`, `plan`, `earlier`, `clearance`, `lifetime`, `trade` and `guarantees` |
| Other plain functions | `brush`, `grip`, `k_entry`, `survey`, `report`, `scale`, `scene`, `wording` and `examples` |
| The state | `desk` has the plan, its history, the chosen air condition and the drag that's under way. `shelf` has what's stored. `figures`, `files`, `keys` and `screen` hear from the browser |
| The views | `app`, and the rest |

It uses Stet's look, data table, undo, uploads, icons, dialog, menus, toasts, tooltips and shortcuts. It leaves out these parts:

- extra/zoomable, since a drag in the picture already moves an antenna or the ground.
- extra/panes, since the two charts have a fixed shape and stack on a phone.
- The data table, for the air conditions, which are a few rows of fields that are always open for typing.
- Tabs, for the choice of air condition, since those buttons are also the picture's legend and change only one part of it.
