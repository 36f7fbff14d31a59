# Reviews
## 2027-01-09, at b64c80b
One bug, which is about time. I saw no panic, broken limit or wrong cost. The helpers named below are in bench/fields.stet, and "25 rows" is `in_rows(25, Point { x: 3500, y: -700 })`.

### Bug: a farm of 200 turbines can take two minutes
**Input.** `farm = wind_farm(points, 27, 2, 1_000_000)` on 25 rows, which offers a link between every two turbines. Call `connect_quoted(farm, quotes, crossings_in(points, farm))`. The quotes are none, or 300 times the length on each link whose position is a multiple of 3.

**Right answer.** A tree within seconds. NOTES.md says that "a farm of 200 turbines takes a few seconds at most, including finding its crossings", and README.md says "up to about 2 s" if it pays a quote. Neither sets a limit on the links or the feeders, though README.md does say that long branches are slower.

**What it did,** on an idle machine. Finding the crossings took under 2 s of each time.

| Farm of 200 turbines | No quotes | With those quotes |
|-|-:|-:|
| The one above, with 20,100 links and 49 million crossings | 37 s | 122 s |
| The same, on `in_a_square` with seed 1 | 16 s | 40 s |
| 25 rows, `wind_farm(points, 4, 2)`, with 1,972 links and only the cable (50, 400) | 3 s | 13 s |

Memory peaked at 4.4 GB. The trees were full, but the first cost 211,982,040, which is no better than the 211,404,080 found in 0.7 s with the usual links and two feeders fewer.

### Gaps for the owner to decide
README.md allows each of these, so they aren't counted as bugs. The worst come first.

1. **Five small links can shut out any number of nodes.** Nodes 1 to 5 each have just a link to the hub. Node 6 has one too, which clashes with those five, and leads a line on to node 105. There are no limits. It connects 5 nodes where 100 fit. With four such links, or with the line numbered first, it connects the 100. With eight, it leaves out the line even if each of the eight has a second link that clashes with nothing, so that all 108 fit.
2. **If a pipeline has to be crossed, it's often crossed more than it need be.** Take the ticket's case 7 with the hub at (-1000, 0) and 5 sockets, crossings allowed, and the hub's links over the pipeline quoted too. It pays 4 quotes and costs 53,374,800. This pays 3 and costs 42,782,800: row 0 as one string, and on each side a string for rows 1 and 2 and another for rows 3 and 4. On 25 rows with one feeder, the cable (200, 400), case 7's quotes and no crossings, it pays 3 and costs 122,472,400. Snaking up one side and down the other pays 1 and costs 98,307,600.
3. **Quotes can lose turbines,** though they change no limit and more nodes come first. `wind_farm(points, 25, 2)` on 25 rows with no crossings is connected in full. Quote each link to the hub at 400 times its length, and 4 turbines are left out.
4. **A farm that just fits often isn't full if one turbine needs its own feeder.** Ten rows are full with 10 feeders. Add an eleventh, and a turbine whose only link is to the hub, and one turbine is left out. With uneven rows, 9 of 20 such farms were full, against 20 of 20 without the outlier.
5. **When only half of a farm fits, the tree can be far dearer than it need be.** On one draw of 200 scattered turbines, with 12 feeders, it connected 96 for 45,361,960. With crossings forbidden, it connected 96 for 36,513,640.
6. **One clash can turn seconds into minutes.** A line of 10,000 nodes with one more node beside the hub takes 3 s. It takes 95 s if the shorter of that node's two links clashes with the line's first.
7. **One huge quote gets a problem refused, even if it isn't needed.** Three nodes in a triangle of unit links, with one quoted at 2^62, give `costs_too_large`, though no tree's cost overflows.

### What else I tried, and found nothing in
- 20,000 random problems of up to 25 nodes, with ties, zeros, repeated links, any hub, clashes and quotes. A separate checker agreed with every tree's limits and cost. In the 8,000 where I tried every replacement of one link, none saved anything.
- The same 20,000 without their quotes gave the same trees as at 178999f, from before there were quotes.
- 3,000 shuffled lines with spurs, some with doubled or quoted links or a depth limit, all got as many nodes as any tree could.
- Problems built around a full tree: perfect trees under a depth limit, relays with one-socket sensors, rings, and one string through a grid.
- Heavy turbines near the hub and light ones far off, lines and stars of 10,000 nodes, roads of 2,400, and every pair of 1,000 nodes linked with no clashes.
- I took `crossings` as proved, and only used it.

## 2027-01-09, a second look, at ee059e3
Two more bugs, both of farms that fit and aren't connected in full. I saw no panic. The code is as it was for the review above, so its bug and gaps still stand. The helpers are again in bench/fields.stet. Here "n rows" is `in_rows(n, Point { x: 3500, y: -700 })`, and "drawn" is `in_uneven_rows(edit rng, 10)` with the seeds 0 to 99.

**The right answer to both** is a tree with every turbine, at least nearly always. One string along each row keeps every limit, and `connect` finds it in all 100 drawn farms if it's offered just those links. NOTES.md says that "a farm that just fits, of any shape, should be connected in full", and allows misses "so long as README.md says how often". README.md says that such a farm is "nearly always" full, and its worst count is 92 of 100.

### Bug 1: if each row's last turbine has one socket, turbines are left out, even with feeders to spare
**Input.** `wind_farm(points, feeders, 2)`, with `max_links = 1` on nodes 8, 16, 24 and so on. Call `connect`.

| Farm | One feeder for each row | With two to spare | With five to spare |
|-|-:|-:|-:|
| 5 rows | 1 left out | full | full |
| 10 rows | 3 left out | 2 left out | full |
| 25 rows | 14 left out | 9 left out | 3 left out |
| 100 drawn | 2 are full | 25 are full | not tried |

With crossings forbidden, 1 and 25 of the drawn farms were full.

### Bug 2: a farm that just fits with turbines of 8 and 10 MW is almost never full
**Input.** `wind_farm(points, rows, 2)`, with only the cable (72, 400). In each row, the first four turbines have a load of 8 and the last four a load of 10. Call `connect`.

**What it did.** None of the 100 drawn farms was full, with crossings allowed or forbidden. README.md's one count for mixed loads is 99. Just 2 rows are enough: node 8 of the 16 is left out. With a capacity of 74, 50 were full, and with 76 or an eleventh feeder, all were. Loads of 6 and 10, or of 8 and 15, also gave no full farm in 100 like them.

### Gaps for the owner to decide
README.md allows each of these, so they aren't counted as bugs. The worst come first.

1. **Cables that are already laid get replaced.** Take `wind_farm(points, 3, 2)` on 3 rows, and keep only the hub's links to nodes 1, 9 and 17. Quote those three at 0, and the links between neighbors in a row too. These 24 links are a full tree that costs 0. `connect_quoted` gives one that costs 4,841,280, and on 10 rows 18,475,520.
2. **Offering one more cable can make the tree half as dear again.** Take `wind_farm(points, 10, 3)` on 10 rows, and keep only the links shorter than 3,200. It's full for 42,939,760. Add the cable (80, 4000), which no link needs, and it costs 64,745,640. The worst scattered farm cost three times as much, and with the cable (16, 1200) a quarter more.
3. **A hub with too few sockets can take minutes, even with no branches.** Each of 40,000 nodes has just a link to the hub, as long as the node's number. That takes 0.02 s with 40,000 sockets, and 161 s with 20,000, though the answer is just the shortest links. With half of 10,000 nodes it takes 11 s, and of 20,000, 47 s.
4. **With no loads, a capacity that never binds changes who is connected.** Take `wind_farm(in_a_square(edit rng, 80), 10, 2)`, with `max_depth = 8` and every load at its default of 0. With the cable (1, 400), all of 100 draws are full. With (0, 400), 75 are.

### What else I tried, and found nothing in
- Farms that just fit, with loads in other units, with each link listed in both directions, and with the hub linked only to nearby turbines or to the ends of the rows.
- Exact grids of up to 81 turbines with no crossings, and the hub in line with a row or a column. All were full.
- Lifting the limit on feeders or sockets of 300 farms. None lost a turbine.
- 3,000 farms with random quotes. No tree that paid one was worse than the tree without the links quoted above 0.
- Combs, grids and relays of up to 5,000 nodes, and fields of 10,000 with too few feeders, a depth of 2 or 3, or 20 cables. None took over half a minute.
- README.md's time for the crossings of 12,000 links, the demo, and slow/new_user.sh.
