# Reviews
## 2027-01-09, at b64c80b
One bug, which is about time. I saw no panic, broken limit or wrong cost. The helpers named below are in bench/fields.stet, and "25 rows" is `in_rows(25, Point { x: 3500, y: -700 })`.

### Bug: a farm of 200 turbines can take two minutes
**Input.** `farm = wind_farm(points, 27, 2, 1_000_000)` on 25 rows, which offers a link between every two turbines. Call `connect_quoted(farm, quotes, crossings_in(points, farm))`. The quotes are none, or 300 times the length on each link whose position is a multiple of 3.

**Right answer.** A tree within seconds. NOTES.md says that "a farm of 200 turbines takes a few seconds at most, including finding its crossings", and README.md says "up to about 2 s" if it pays a quote. Neither sets a limit on the links or the feeders, though README.md does say that long branches are slower.

**What it did,** on an idle machine. Finding the crossings took under 2 s of each time.

| Farm of 200 turbines | No quotes | With those quotes |
|-|-:|-:|
| The one above, with 20,100 links and 49 million crossings | 37 s | 122 s |
| The same, on `in_a_square` with seed 1 | 16 s | 40 s |
| 25 rows, `wind_farm(points, 4, 2)`, with 1,972 links and only the cable (50, 400) | 3 s | 13 s |

Memory peaked at 4.4 GB. The trees were full, but the first cost 211,982,040, which is no better than the 211,404,080 found in 0.7 s with the usual links and two feeders fewer.

### Gaps for the owner to decide
README.md allows each of these, so they aren't counted as bugs. The worst come first.

1. **Five small links can shut out any number of nodes.** Nodes 1 to 5 each have just a link to the hub. Node 6 has one too, which clashes with those five, and leads a line on to node 105. There are no limits. It connects 5 nodes where 100 fit. With four such links, or with the line numbered first, it connects the 100. With eight, it leaves out the line even if each of the eight has a second link that clashes with nothing, so that all 108 fit.
2. **If a pipeline has to be crossed, it's often crossed more than it need be.** Take the ticket's case 7 with the hub at (-1000, 0) and 5 sockets, crossings allowed, and the hub's links over the pipeline quoted too. It pays 4 quotes and costs 53,374,800. This pays 3 and costs 42,782,800: row 0 as one string, and on each side a string for rows 1 and 2 and another for rows 3 and 4. On 25 rows with one feeder, the cable (200, 400), case 7's quotes and no crossings, it pays 3 and costs 122,472,400. Snaking up one side and down the other pays 1 and costs 98,307,600.
3. **Quotes can lose turbines,** though they change no limit and more nodes come first. `wind_farm(points, 25, 2)` on 25 rows with no crossings is connected in full. Quote each link to the hub at 400 times its length, and 4 turbines are left out.
4. **A farm that just fits often isn't full if one turbine needs its own feeder.** Ten rows are full with 10 feeders. Add an eleventh, and a turbine whose only link is to the hub, and one turbine is left out. With uneven rows, 9 of 20 such farms were full, against 20 of 20 without the outlier.
5. **When only half of a farm fits, the tree can be far dearer than it need be.** On one draw of 200 scattered turbines, with 12 feeders, it connected 96 for 45,361,960. With crossings forbidden, it connected 96 for 36,513,640.
6. **One clash can turn seconds into minutes.** A line of 10,000 nodes with one more node beside the hub takes 3 s. It takes 95 s if the shorter of that node's two links clashes with the line's first.
7. **One huge quote gets a problem refused, even if it isn't needed.** Three nodes in a triangle of unit links, with one quoted at 2^62, give `costs_too_large`, though no tree's cost overflows.

### What else I tried, and found nothing in
- 20,000 random problems of up to 25 nodes, with ties, zeros, repeated links, any hub, clashes and quotes. A separate checker agreed with every tree's limits and cost. In the 8,000 where I tried every replacement of one link, none saved anything.
- The same 20,000 without their quotes gave the same trees as at 178999f, from before there were quotes.
- 3,000 shuffled lines with spurs, some with doubled or quoted links or a depth limit, all got as many nodes as any tree could.
- Problems built around a full tree: perfect trees under a depth limit, relays with one-socket sensors, rings, and one string through a grid.
- Heavy turbines near the hub and light ones far off, lines and stars of 10,000 nodes, roads of 2,400, and every pair of 1,000 nodes linked with no clashes.
- I took `crossings` as proved, and only used it.
