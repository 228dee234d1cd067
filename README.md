# Radio Link Clearance

This page helps you plan a microwave link between two masts. A line of sight isn't enough for such a link, since the beam needs an oval of free space around it, called the Fresnel zone. The page shows whether that whole oval clears the ground and the trees, over the earth's curve and in several air conditions. It names the obstacle that matters most, and recommends the cheapest pair of antenna heights that passes.

It checks clearance only, and knows nothing of power, rain, reflections or interference. Read the [Limits](#limits) before you rely on a close result.

## Start it

The page is written in Stet, and runs in the browser with no server. With Stet and Node 22.15 or later, run this command in the project's folder, and open http://127.0.0.1:8080.

    stet run --watch

Stet's pages are experimental, and this one has only been tried in Chromium.

## Plan a link from a survey

1. Save this survey as `farm.csv`. Each row gives a distance from mast A, the ground's elevation there, the height of any trees, and a name if you want one.

   ```csv
   distance_km,ground_m,trees_m,name
   0,120,0,Farm
   4,135,18,Beeches
   9,110,0,
   14,135,0,Mill
   ```

2. Under **Examples**, choose **Level ground, 12 km**. That gives you a link at 11 GHz in three air conditions. Its masts are 60 m tall and cost $100 a meter, and both antennas are at 25 m.
3. Press **Open**, and choose `farm.csv`. The survey replaces the ground, and the verdict at the top now reads:

   > **Link fails, 17.3 m short**
   >
   > Controlling obstacle: Trees on Beeches at 4 km, in Sub-refractive air (k = 0.67).

4. Look under **Height trade**, where every pair of heights in the green passes. The page recommends **A 58 m, B 3 m**, for $6,100.
5. Press **Use these heights**. The verdict becomes **Link passes, 0.0 m to spare**.
6. Under **Save**, download the whole plan, or the points with their margins and allowances.

For a link of your own, enter its frequency, its air conditions and each mast's height, price and taken positions below the picture. Under **Allowances**, you can allow for an error in the survey and for trees that grow. Drag an antenna up its mast to try another height. You can shape the land with **Hills**, **Ground** and **Trees**, or type exact figures under **Points**.

## What's proved

The nine numbered rules, here and in the next section, must always hold. Stet proves the first three for every link that the page can hold, apart from half of rule 3. It also proves each of the [fine rules](#the-fine-rules) that says so.

Two words matter here. A **point** is a distance at which the plan stores the ground and the trees. A **place** is a distance at which the link is checked. Every point is a place, and there are some more places near the masts.

1. **A link passes only if every place clears under every entered air condition, in every year of the service life, with the ground higher by anything up to the survey error.** It passes exactly when no place's margin is negative, and raising an antenna never turns a pass into a failure.
2. **Recommended heights are whole meters at free positions on the masts, and are the cheapest pair that passes with the allowances. Raising any of the four allowances never makes it cheaper,** or finds a pair where there was none. There's no recommendation only if there's no such pair.
3. **Swapping the two ends, or entering the survey from the other end, never changes the verdict or the first year of failure, whatever its distances.** This is proved for Swap ends, which also keeps the margin, the cheapest pair's cost, the air conditions and the allowances. If obstacles or pairs tie, a different one may be named. Entering a survey from the other end is only tested as a whole.

The page's rounding of a margin can't pass a link. A margin is never more than [the exact formula](#the-margin-and-the-verdict) gives, and is less than 4 mm below it. So a link that passes truly clears, and so does the recommended pair. A link that truly clears with 3 mm to spare passes. With less it may fail, and a cheaper pair may be passed over for that reason.

The proofs share three gaps:

- They're about the places that are checked. The [Limits](#limits) say what can be missed between those.
- They're about the figures as the page keeps them, after a survey has been rounded.
- They're about the calculations, and not about the controls or what's on the screen.

## What's only tested

These rules are tested, and at most a part of each is proved.

4. **A plan that an example or a file has just replaced can be brought back, or the page says that it can't.** The [Limits](#limits) give an exception.
5. **Ground and trees are always shown, edited and saved as surveyed, so nothing is padded twice.**
6. **A fraction still reads as it was typed after Swap ends, Undo and Redo, a reload, saving and opening the plan, and coming back from Earlier plans.**
7. **A plan that was saved before there were fractions opens, and gives the answers that it did.**
8. **A figure that's entered counts in the verdict, or the page says that it doesn't.**
9. **A blank Tree height never lowers any trees.**

The following are only tested too, as is any fine rule that doesn't say that it's proved:

- A whole survey gives the same ground from the other end, or is refused from both. That includes reading its distances, finding the points that share a meter, and filling its gaps.
- Each field, button, brush and table cell changes what it names, and the page draws and says what the calculations found.
- Files are read and written correctly, and a saved file opens again.
- Dragging, undoing and saving work, even with two fingers or two tabs at once. Touch has only been tried as Chromium emulates it.
- What's missed between two places, or hidden by rounding a survey, is within the [Limits](#limits).

Mark taken and Set point refuse a figure in the browser's own bubble, which no test can read.

One rule is checked as the page runs. Each time that a plan is read from a file or from the browser's storage, the page checks its ranges, the order and gaps of its points, its number of air conditions and its antennas' heights. If the plan fails, it isn't used, and the page says so.

## The fine rules

You don't need these to plan a first link. They're here to look up.

### The margin and the verdict

This is the exact formula, for a place that's d₁ from one mast and d₂ from the other:

    margin = sight line − ground − trees − allowance − d₁d₂ / 2kR − share × √(λd₁d₂ / (d₁ + d₂))

R is 6,371 km, λ is the wavelength, and k and the share belong to the air condition. A place clears if its margin is zero or more.

- The controlling obstacle is the place with the least margin in meters, which is proved. It's the first to fail as both antennas come down.
- The ground at each mast's foot counts as a point, so an antenna has to be level with any trees there, or above them.
- "The earth's curve" is only named as the obstacle for bare ground that's close to the lowest on the path.
- A margin is shown rounded against the link, so the figures beside it may add up 0.1 m differently.
- To see the sum behind any place's margin, point at the picture, or focus the distance under it and use the arrow keys.
- It's proved that the table and the CSV have a line for each place, with its ground and trees as surveyed, its allowance, and its least margin in any air condition, rounded down. Some line's margin is negative exactly when the link fails.

### Points and places

Between two points, the ground and the trees are straight lines. It's proved that the points run in order from one mast to the other, that the places include them all, and that neighboring places keep to both of these spacings:

- They're never more than a hundredth of the path apart, so that a sparse survey can't hide the earth's bulge. A survey's long gaps are filled with points to make it so.
- They're never further apart than either is from its nearer mast, where the zone widens fastest, unless they're within 10 m of each other. A gap that's too wide is also checked wherever it's 10, 20, 30, 50, 100, 200, 300, 500, 1,000 or 1,500 m from a mast.

It's also proved that any points that run in order from 0 to at least 0.2 km can be filled in, and that none is lost. Wherever a gap is filled or checked, the ground and the trees are each on the straight line, or less than 0.1 m above it.

The places that aren't points aren't saved in a plan, so they follow any edit. The table, the CSV and the readout have them, and opening that CSV makes them points.

### Air conditions

- A plan has from one to six air conditions. It's proved that adding or removing one does just that, within those bounds, and that changing one gives it the new figures and leaves the others alone.
- The share is how much of the zone has to be clear. It's 100%, the beam's full width, unless you lower it, and the verdict gives every share that's been lowered.
- A k factor is from 0.2 to 100. It's either a decimal with up to two places, or a fraction such as 4/3, of two whole numbers from 1 to 999 with any spaces around them. Anything else with a slash is refused, and no other field takes a fraction. It's proved which two numbers make a fraction, and that it keeps them both, but reading what's typed is only tested.
- A fraction is judged exactly. It's proved that only the value counts, so 3/4, 6/8 and 0.75 give the same margins. Going from one of those to another is still a change to the plan, and a step to undo.
- A fraction is shown with its own two numbers, without spaces or leading zeros, and fits its field. So 8/6 stays 8/6, and 04/03 reads 4/3.
- A k factor's decimal is read as any other field's is, with your own digits and decimal comma.
- The picture keeps to the chosen air condition as others come and go, and goes back to Worst case if that one is removed.

### Allowances

A place's allowance is its survey error plus its trees' growth by the end of the service life. It comes off the margin whole, whatever the share of the zone. It's judged unrounded, and is shown and saved to the nearest 0.1 m.

| Figure | Takes | Starts at | What it does |
|-|-|-|-|
| Survey error | 0 to 50 m, one decimal | 0 | The ground may really be this much higher, measured from the masts' feet. It's added at every place but those two. |
| Tree growth | 0 to 5 m a year, two decimals | 0 | Trees grow by this much wherever there are any, however low, and at a mast's foot too. Bare ground stays bare. |
| Mature height | 1 to 500 m, one decimal | 30 | Trees stop there, and taller ones stay as they are. |
| Service life | 0 to 100 whole years | 20 | The link has to last this long. Today is year 0. |

- The four figures are part of the plan, and one that was saved without them has the starting figures. A new length or a survey leaves them alone.
- The verdict says what it allows for, and the picture hatches the allowance on top of today's ground and trees.
- Unless Tree growth is 0, the verdict gives the first year in which the present heights fail. That counts the survey error, and looks past the service life, as far as year 100. It names that year's controlling obstacle, which may not be the verdict's.
- It's proved that this year and its obstacle are exact. The link passes in every year before it, and fails from then to year 100. None is found only if every year from 0 to 100 passes.

### Masts and the recommendation

- A mast is up to 500 m tall, and its positions run from 1 m to its top. It's proved that marking a stretch as taken takes those positions, and no others.
- An antenna can be tried at a taken position. The page then warns of it, and the verdict is still just about clearance.
- It's proved that an antenna is never above its mast, and that moving one changes nothing else. A change to the link only moves an antenna that its mast has become too short for.
- A pair's cost is each antenna's height times its own mast's price a meter. Of two pairs that cost the same, the one whose higher antenna is lower wins. Both are proved.
- It's proved that the heights that the trade plot is drawn from divide the pairs that pass from those that fail, exactly.
- With allowances, the page also gives the cheapest pair without them, and the plot shades the pairs that pass only without them. That's the same search, and it's proved that every place's allowance is 0 in it.

### Fields and drags

- Paths run from 0.2 to 150 km, and frequencies from 0.1 to 100 GHz. Distances are kept to the meter, and elevations and trees to 0.1 m.
- A field that refuses a figure gives its range and its decimals, and one that's left blank gets its figure back.
- An antenna moves when it's dragged, or when it has the focus and you use the arrow keys. Dragging in the trade plot moves both, and Escape cancels a drag.
- A drag first takes any figure that's still being typed, with a finger as with a mouse.
- A new path length stretches the profile. It's proved that it keeps both ends, and that within a meter of where each point goes, there's one whose top is at least as high today. It's only tested that no point comes out more than 0.1 m above the old ones around it.

### The table under Points

- A place becomes a point if it's typed over, or if ground or trees are pasted on it. A figure does that even if its cell already showed it, so a paste keeps every figure in it.
- Leaving a cell keeps its entry, and so does closing the sheet. If the table can't take it, a notice says that it wasn't kept and what the column takes. Enter and Tab stay in the cell to have it mended.
- There's a notice too if the sheet closes on figures that Set point wasn't pressed for. Escape in a cell or a field drops its entry quietly.
- It's proved that setting a point gives it the figures that were entered, keeps all the points at other distances, and adds no other.
- A blank Tree height keeps the trees that stand at that distance, which is proved too. Between two of the plan's own points, they're the ones on the straight line, rounded up to 0.1 m. The points that fill a survey's gaps count as the plan's own. Type 0 to fell the trees.
- It's proved that a blank Name keeps a point's name. You can erase a name in the table.

### Surveys and other files

- A survey is a CSV file with the columns `distance_km` and `ground_m`, and optionally `trees_m` and `name`. A row of empty cells is passed over.
- Its other columns are passed over, and a warning that stays until it's dismissed names each one that has anything in it. `allowance_m` is never read, and is warned of unless the page saved the file. If there's no `trees_m`, and another heading starts with "tree", the survey is refused.
- In a survey with semicolons, a comma is a decimal mark, and so is a point. It's refused, by line and column, if its distances, ground and trees use both, or have a point that might mark thousands, as in 1.500 but not 0.500.
- Its heights are rounded to the nearest 0.1 m. Its distances are read to twelve decimals, its length is rounded to the nearest meter, and its other distances are stretched to match.
- Each point then goes to the nearest meter, or to both if it's half way between two, to the micrometer. It never goes onto a mast's foot, and takes the first meter from that mast instead. It's proved that no point moves further than that, and that each is kept at the same meters from either end.
- A survey is refused if two points are on the same meter whichever end they're counted from. If others land on one meter, it's proved that it gets their highest ground, and treetops that are as high as any and at most 0.1 m higher. It has at least 0.1 m of trees if any of them had trees. The meters beside it keep to the surveyed slopes, which is only tested.
- A plan's file is refused if it has a field that the page doesn't know.
- A saved plan has a decimal k factor in `k`, and a fraction in `k_fraction` in place of it. It's proved that an air condition is read back as it was written, with a fraction's own two numbers.

### Undo and Earlier plans

- The plan is kept in the browser. The last 200 changes can be undone, until the page is reloaded or another tab changes the plan.
- Earlier plans lists the plans that an example, a file or another earlier plan has replaced, in every tab. An untouched example isn't kept, and Undo and Redo add nothing to the list.
- It's proved that the list never has more than five plans, or one twice. A plan that's added goes first, with the newest four others after it in their order.
- If the browser runs out of room, earlier plans give way to the current one, oldest first, and a warning names them until it's dismissed. None gives way to a plan that wouldn't fit anyway.

## Limits

### What a pass can miss

The page can't know of an obstacle that the survey missed.

Nothing between two neighboring places is checked, and the zone's edge curves a little below the straight line there. So a link that passes can be short between them by up to 0.45 / √f + 0.05 / k meters, with f in GHz. In standard air that's 0.33 m at 2.4 GHz, 0.15 m at 18 GHz and 1.5 m at 0.1 GHz.

That limit takes the allowance as a straight line between two places too. At the edge of a wood, trees that stand between a wooded place and a bare one can outgrow it, so survey the edge with a point. And if a shorter path puts two points on the same meter, the one that's higher today is kept, even if it's bare ground and the other's trees would have grown.

Since a survey's heights are rounded, a link that's up to 0.15 m short at a surveyed point, by the file's own figures, can pass. Trees under 0.05 m become bare ground, and don't grow.

If its distances aren't whole meters, a point can also move half a meter along the beam. The limit is then 0.15 + s / 2 + 0.13 / √f + 0.01 / k meters, where s is how far the sight line rises or falls in a meter. At 11 GHz in standard air, that's 0.2 m on a level link, and 0.45 m on one that climbs 500 m in a kilometer. For a point within half a meter of a mast, s counts whole. Between surveyed points, add the first limit above to either of these.

### What can catch you out

- Choosing an earlier plan leaves it on the list, unless the plan that it replaces pushes it off. So choosing the oldest of five can drop it from the list.
- Six files that are dropped at once push the plan off Earlier plans, with no warning.
- A name that's just a quote, such as a ditto mark, runs on to the next quote, and can swallow a survey's rows.
- An unfinished entry in a field carries over to a file that's dropped on the page.
- A paste goes by rows, and not by any distances in it.
- The table refuses a decimal comma.

### Size and speed

A survey may have 5,000 rows, unless the page saved it. A file may have 16 MB, which is room for a point at every meter with a name of 24 letters. The browser keeps about 5 MB, and the page says so if a plan won't fit. A browser that's killed can lose its last minute of changes.

A link with 5,000 points, six air conditions and 500 m masts redrew about three times a second under a brush when it was measured, and half as often with allowances.

## The code

    stet test       # runs the tests
    stet prove      # proves the claims
    stet release    # writes the site to site/dist

It's all in site/src, with each file's tests and styles beside it. The tests share the helpers in `samples.tests` and `pages.tests`.

| Part | Files |
|-|-|
| The ground | `profile` has the points, `filling` fills the gaps between them, `profile_edits` adds and moves them, and `places` finds where to check. `whole_meters` puts a survey on whole meters. |
| The other rules | `k_factor`, `physics`, `mast`, `allowances`, `link`, `plan`, `earlier`, `clearance`, `lifetime` and `trade` have the rest, with their claims. |
| The promises | `guarantees` proves what spans several files. It has its own copy of the exact formula and the allowance, which has to stay apart from the code. |
| Other plain functions | These are `brush`, `grip`, `survey`, `report`, `scale`, `scene`, `wording`, `examples` and `k_entry`. The last reads a k factor, since Stet doesn't handle local digits in a field that takes a fraction. |
| The state | `desk` has the plan, its history, the chosen air condition and the drag that's under way. `shelf` has what's stored. |
| The browser | `figures`, `entries`, `files`, `keys` and `screen` hear from it. `table_editor` has all that works around the grid under Points. |
| The views | These are `app` and the rest. Both charts are drawn in a `drag_area`. |

To change a figure's range, change the constants beside its type. The top of `figures.stet` says what follows from that.

The page uses Stet's look, data table, undo, uploads, icons, dialog, menus, toasts, tooltips and shortcuts. It leaves out these parts:

- It has no extra/zoomable, since a drag in the picture already moves an antenna or the ground.
- It has no extra/panes, since the two charts have a fixed shape and stack on a phone.
- The air conditions aren't in a data table, since they're a few rows of fields that are always open for typing.
- The choice of air condition isn't made with tabs, since those buttons are also the picture's legend and change only one part of it.
