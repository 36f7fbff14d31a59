# branchtree
A Stet package that connects nodes to a hub cheaply when each branch has a load limit, each node has few sockets and no chain may run too deep, as with turbines around a substation or sensors around a gateway.

You give it candidate links, loads, cable sizes and limits. It returns a tree, the cheapest adequate cable for each link, the nodes that it couldn't attach, and a lower bound on the cost. It can also keep cables from crossing, and take a quoted price for any link.

## Using it
Add it to your project with `stet add DIR local/branchtree`, where DIR is this folder.

```stet
import local/branchtree { Cable, Link, Node, Problem }

fn main() {
  sensor = Node { load: 4, max_links: 2 }
  tree = branchtree.connect(Problem {
    nodes: [Node {}, sensor, sensor, sensor],  // Node 0 is the hub.
    links: [
      Link { a: 0, b: 1, length: 10 },
      Link { a: 0, b: 2, length: 20 },
      Link { a: 1, b: 2, length: 12 },
      Link { a: 2, b: 3, length: 5 },
    ],
    cables: [Cable { capacity: 5, price: 2 }, Cable { capacity: 20, price: 3 }],
    max_branch_load: 10,
    max_depth: 3,
  })

  for node, slot in tree.uplinks {
    uplink = slot else continue
    Console.print("{node} to {uplink.parent}: load {uplink.load} on cable {uplink.cable}")
  }

  Console.print("cost {tree.cost}, lower bound {tree.lower_bound}, unattached {tree.unattached}")
}
```
```text
1 to 0: load 4 on cable 0
2 to 0: load 8 on cable 1
3 to 2: load 4 on cable 0
cost 90, lower bound 54, unattached []
```

demo/main.stet cables a wind farm from its turbines' positions, with no crossings, and branchtree.stet describes every field.

- Nodes, links and cables are named by their positions in your lists. Loads, lengths and prices are whole numbers from 0 up, in any units. A link costs its length times its cable's price, unless it has a quote.
- Every limit is optional. `max_branch_load` limits each link into the hub, `max_depth` the links between a node and the hub, and a node's `max_links` all of its links, including the one toward the hub. The hub can have a `max_links` too.
- `unattached` lists the nodes that the search found no place for. Another tree may have room for them, and even for many of them. That's likeliest when most nodes have just two sockets. It doesn't happen where the links are a line with spurs off it, and only sockets limit the tree.
- More nodes come before a lower cost, and it's their number that counts, not their load. So a heavy node may be given up for two light ones. But the search doesn't look for the lightest nodes, and where the loads differ and not all can fit, it may connect far fewer than would.
- When not every node fits, there's no way to save by dropping one end node, which is a connected node with nothing behind it, and attaching one unattached node to what remains. A cheaper choice that takes several exchanges at once may still be missed.
- `lower_bound` is the cheapest spanning tree of the connected nodes, with no limits, and each link at its quote or else at the lowest cable price. With tight limits, even the best tree can cost several times as much.
- `connect` fails with a `BadProblem` if the hub or a link's end isn't a node, if there are no cables, or if the total load or the cost could overflow an Int. For the cost, it multiplies the longest link, the highest price and the number of nodes other than the hub, so leave out a link that can't be built and don't give it a huge length.

## Clashes and crossings
A clash is a pair of links that can't both be built. Call `connect_avoiding` in place of `connect` to list some, and `crossings` to find the pairs that cross:

```stet fragment
var clashes = branchtree.crossings(positions, problem.links)  // A Position { x, y } for each node.
clashes.push(Clash { first: 3, second: 7 })  // These are positions in problem.links.
tree = branchtree.connect_avoiding(problem, clashes)
```

- The tree never uses both links of a clash. A pair may come in either order, and more than once.
- A clash is a limit like the others, so no node is left out that one link could attach without a clash, and no exchange of an end node saves anything without making one. The lower bound ignores clashes.
- If the tree that `connect` gives has none of your clashes, you get that tree, about as fast. Otherwise the search takes much longer, even for one clash.
- `connect_avoiding` fails with a `BadProblem` as `connect` does, or with a `BadClash` if a pair names a link that doesn't exist, or the same link twice. That holds the pair's position.
- `crossings` takes each link as the straight line between its nodes. Two cross if they share any point that isn't an end of both. So meeting end to end is fine, but overlapping, or running over the other's end, is a crossing. A link from a node to itself is in no pair. Each pair comes once, with its lower link first, in order of the first and then the second.
- `crossings` fails with a `BadLayout` that names a node if one of its coordinates is outside -1,000,000,000 to 1,000,000,000, or a link if it ends at a node with no position. It tries every pair of links, which takes under a second for 12,000 links, and half a minute for 70,000.

### Real farms with no crossings
bench/farms.stet draws farms whose feeders each carry eight turbines. The hub can be linked to any turbine, and two turbines to each other if they're less than 3,200 apart. A turbine has two sockets, except where the table says three. The cost is a share of what the same farms cost with crossings allowed, over those that are connected in full both ways.

| 100 farms of 80 turbines | Connected in full, with full feeders | Cost | With two feeders to spare | Cost |
|-|-:|-:|-:|-:|
| Uneven rows | 100 | 91% | 100 | 97% |
| Scattered over a square | 98 | 90% | 100 | 98% |
| The same, with three sockets | 99 | 97% | 100 | 99% |
| Scattered over a strip, four times as long as it's wide | 86 | 93% | 100 | 99% |
| Scattered over an L | 88 | 91% | 100 | 98% |

Forbidding crossings doesn't save money. These cost less because the search that avoids clashes is a longer one. Some of the farms that aren't full may have no full tree without a crossing.

Larger farms are full less often. These are of the same five kinds, and the times are on one core, including finding the crossings:

| Turbines | Time | Connected in full, with full feeders | With two to spare | Most turbines left out |
|-:|-:|-:|-:|-:|
| 80 | about 0.2 s | 471 of 500 | 500 of 500 | 5 |
| 200 | 0.5 to 1 s | 43 of 100 | 89 of 100 | 7 |
| 1,000 | 5 to 8 s | 0 of 5 | 0 of 5 | 74 |

You can offer a link between every two turbines, but it's slower, and seldom much cheaper. These are for 200 turbines in 25 rows, on one core, including finding the crossings. The quotes are on every third link.

| Farm | No quotes | With quotes |
|-|-:|-:|
| Every two linked, strings of 8, and 27 feeders | 4 to 5 s | 4 to 6 s |
| The same, with 25 feeders, which leaves 3 turbines out | 6 s | 6 s |
| The same, with 27 feeders and one socket at the end of each row | 10 s | 9 s |
| Every two linked, and four strings of 50 | 14 s | 11 s |
| Only nearby turbines linked, and four strings of 50 | 3 s | 10 s |

With every two linked, that takes 0.9 GB, nearly all of it for the list of 49 million crossings. Their number grows with the fourth power of the turbines', so offer only nearby links for a farm that's much larger. A second search, to go around a quote or to do without a dear cable, adds 2 to 3 s.

Long branches are slower, and may do much worse. Fields of 1,000 nodes with branches of 100 or more took up to 30 s, and one of 10,000 took 90 s. On a narrow road of 1,200 nodes, which needs three branches side by side, 759 were left out, where none are if crossings are allowed.

## Quotes
A quote is one sum for a link, cable included, as where it goes over a pipeline or under a road. Call `connect_quoted` to give some:

```stet fragment
var quotes = branchtree.Quotes()  // A map from a position in problem.links to that link's quote.
quotes[2] = 45
tree = branchtree.connect_quoted(problem, quotes)
uncrossed = branchtree.connect_quoted(problem, quotes, clashes)  // The clashes are optional.
```

- A quote is a whole number from 0 up, in the same units as the costs. Its link costs exactly that if it's built, whatever its length and cable, and nothing if it isn't. That's the uplink's `cost`, and what it adds to the tree's.
- The search weighs the link at its quote, so it goes around a dear one where it finds that cheaper. More nodes still come before a lower cost, so leave out a link that must never be built.
- Quote cables that are already laid at 0. If the links quoted at 0 are by themselves a tree over every node, within the limits and with no clash, every node is connected and the cost is 0. A quote of 0 doesn't otherwise promise that its link is kept: if those links miss a node, or have a loop, some of them may be replaced.
- A quote lifts no limit, even if it's 0. The link's cable is chosen and reported as for any other, and it clashes and crosses as any other does. Two links between the same nodes may have different quotes, or one may have none.
- `connect_quoted` fails as `connect_avoiding` does, or with a `BadQuote` that holds the position of a link that doesn't exist. In judging whether a tree's cost could overflow, a link counts at its quote, and its length doesn't matter.
- If the tree pays a quote, the search is run up to twice more: without the links quoted above half of the dearest that it pays, and then without any that's quoted above 0. You get the best of those trees. With more than ten million clashes, those searches are skipped if the tree without the clashes pays such a quote too. A farm of 200 turbines with nearby links and no crossings then takes about 2 s, or up to 7 s if it has to be repacked, as below. The fields of 10,000 nodes below took from 1 s to 3 minutes.
- Where some quotes have to be paid, a way around the others may be missed. Twenty drawn farms with one feeder to spare all went around a pipeline, but two went over it once an outlying turbine had a still dearer link. A saving may also be missed if it takes a quoted link and more load on that link, both at once.

## Offering a large cable
You needn't trim your catalog. A large, dear cable is used where it connects more nodes, and otherwise seldom raises the cost by more than a few percent. But it can, and a catalog with one more cable isn't promised a tree that's as cheap.

These are 100 scattered farms of 80 turbines with three sockets. Their cables carry 3, 5 and 8 turbines at prices of 200, 280 and 400, and a fourth is added.

| The hub | The fourth cable | More turbines | Fewer | As many, at over 5% more | Largest rise |
|-|-|-:|-:|-:|-:|
| 12 sockets, and only short links | 16 at 1,200 | 19 | 0 | 0 | none |
| The same | 80 at 4,000 | 19 | 0 | 0 | none |
| The same | 9 at 470 | 19 | 0 | 0 | 5% |
| The same, with crossings forbidden | 16 at 1,200 | 34 | 0 | 0 | none |
| A socket and a link for every turbine | 16 at 1,200 | 0 | 0 | 4 | 8% |

In the last row, half of the farms rose by over 2%. In the others, the search is run again without each cable that costs a fifth more than the next size down, so long as the smaller ones could carry as many nodes. Each of those searches takes about as long as the first, or longer if it's a tight fit.

## Farms that just fit
With no clashes, a farm whose feeders all have to be full is nearly always connected in full, but that isn't promised. tests/tight_farms.tests draws 100 farms of each kind below. Each has 80 turbines with two sockets, and ten feeders that carry eight. The hub can be linked to any turbine, and two turbines to each other if they're less than 3,200 apart.

| Farm | Connected in full |
|-|-:|
| Rows of turbines 1,000 apart, with each up to 300 out of place in both directions | 100 |
| The same, with strings limited by depth and not by load | 100 |
| Scattered at random, with as much ground for each turbine | 100 |
| Scattered, with three sockets | 100 |
| Scattered, with loads of 1 and 2, and feeders that carry 12 | 100 |
| Scattered, with links only between turbines less than 2,400 apart | 92 |

A scattered farm may have no full tree at all, so some of the misses may not be the search's.

### Turbines that aren't all alike
bench/mixed.stet draws those uneven rows of eight. In one kind, the last turbine of each row has one socket. In the other, each row has four turbines of 8 MW and then four of 10, and a feeder carries 72. This is how many of 100 farms are connected in full, with one feeder for each row, and in brackets with two to spare:

| Kind | Turbines | Crossings allowed | Crossings forbidden |
|-|-:|-:|-:|
| One socket | 40 | 100 (100) | 59 (99) |
| One socket | 80 | 100 (100) | 13 (42) |
| Two sizes | 40 | 100 (100) | 42 (100) |
| Two sizes | 80 | 100 (100) | 2 (100) |

With crossings forbidden, up to 5 turbines were left out, and it isn't known how many of those farms have a full tree. Each farm took under 2 s. Of ten farms of 200 turbines with full feeders and crossings allowed, all were full with one socket, and two with two sizes. With crossings forbidden none was, and up to 20 turbines were left out.

The package isn't told of rows. tests/planted_farms.tests scatters 40 turbines over a square, a strip or an L, around a full tree, and at least 36 of 40 farms of each kind are connected in full. The hardest is a strip with the light turbines at one end and the heavy at the other.

## Other limits
Reviews found these, and REVIEWS.md has their inputs.
- **A few links that clash can shut out many nodes.** Five nodes whose links each clash with the only way to 100 others were kept in place of those. With eight, the 100 were left out though all could have been connected.
- **A pipeline that has to be crossed is often crossed more than it need be.** One farm paid three quotes where one would do, and cost a quarter more.
- **Quotes can lose turbines,** though they change no limit. With no crossings, a full farm of 200 lost 4 once its hub's links were quoted.
- **A farm that just fits often isn't full if one turbine needs a feeder of its own.** About half of 20 such farms were.
- **When only half of a farm fits, the tree can be a quarter dearer than it need be.**
- **A capacity that never binds can change who is connected.** With no loads and a depth limit, a cable of capacity 0 filled 75 of 100 farms, and one of capacity 1 filled all.
- **One clash can turn seconds into minutes.** A line of 10,000 nodes took 3 s without it, and about 2 minutes with it.
- **A hub with too few sockets is slow, even with no branches.** With sockets for half of the nodes, 10,000 took 10 to 20 s, and 40,000 nearly 3 minutes.
- **One huge quote gets a problem refused, even if its link isn't needed.**

## How it searches
It's a heuristic, so a cheaper or a fuller tree may exist. The same problem always gives the same tree. If the links quoted at 0 connect every node within the limits, that's the tree. Otherwise:

1. Each node with a link to the hub starts as its own branch, and the others join where there's the most room.
2. Branches are merged by the Esau-Williams savings method, counting the thicker cables that a merge calls for.
3. Subtrees are moved aside to make room for any nodes that are left.
4. A small subtree is given up wherever that's found to let in more nodes. So is one of any size, if its socket could lead to more, or a link that it clashes with does.
5. A node that's still left out bumps another from a full branch, and that one bumps a third, and so on toward a branch with room. A chain is given up after 64 bumps, and the step is given up if the 16 likeliest nodes all fail.
6. If nodes are still left out, and some have one socket or the loads differ, the tree is repacked. Two or three branches are taken apart at a time, and their nodes are dealt out again, the most awkward first. That's skipped if the loads, the sockets or the links plainly rule out a full tree, even for one node's sake. It gives up after about a second, or longer with clashes or long branches.
7. Subtrees are moved, end nodes are exchanged for nodes that were left out, and links are swapped, while the cost falls.

If that tree has a clash, the search starts again with clashes as a limit, and with one more step before the sixth. That takes the tree apart around each node in turn, 100 times over, and puts it together again in an order that a fixed seed gives. It keeps a result that has more nodes, or as many at about the same cost. The same is done to a tree that repacking has added to, to lower its cost.

The time grows with the number of nodes times the size of the branches, and with how tight the limits are. These are from bench/main.stet and tests/long_branches.tests, on one core, with no clashes and 10 to 15 candidate links at each node:

| Field | 1,000 nodes | 10,000 nodes |
|-|-:|-:|
| Branches of 10 | 0.02 s | under 1 s |
| Branches of 100 | 0.1 s | 2.5 s |
| Few nodes can reach the hub, and the limits are tight | 0.1 to 0.4 s | 10 to 70 s |
| Chains that are hundreds of links deep | up to 15 s | about 10 minutes, by estimate |

## What's proved and tested
**Proved, for every problem.** The claims are in branchtree.stet and proved.stet, and their terms are in src/rules.stet and src/crossing_rules.stet. Of `connect`, `connect_avoiding` and `connect_quoted`:
- Each comes to an end, and doesn't panic: no index is out of range and no sum overflows.
- Each refuses a problem exactly when one of the reasons above holds, and says which. The test for too high a cost is cautious: one huge length or quote is enough, even if no tree's cost would overflow.
- Every connected node has exactly one path to the hub, over links that you offered.
- The limits on branch load, depth and links per node all hold.
- The tree doesn't use both links of any clash.
- If the tree that you'd get without listing your clashes has none of them, you get that same tree.
- Each link's load is the total load of the nodes behind it. Its cable can carry that, and no cable with a lower price can.
- A link with a quote costs exactly its quote, and any other costs its length times its cable's price. The tree's cost is the total of the links that are built, each counted once.
- If the links quoted at 0 are a tree over every node, within the limits and with no clash, every node is connected and the cost is 0.
- `unattached` is exactly the nodes, other than the hub, that aren't connected.
- No link could attach one of them to the tree as it stands, without breaking a limit or making a clash. So with no limits or clashes, and a cable that can carry the whole load, every node in reach is connected.
- You can't save by dropping one end node and attaching one unattached node, without breaking a limit or making a clash. That counts every cable that changes size.
- No tree over the same connected nodes costs less than `lower_bound`, whatever limits it breaks. The bound doesn't count the unattached nodes.

Of `crossings`:
- It comes to an end, and doesn't panic. It refuses a layout exactly when one of its two reasons holds, and the reason that it gives is true.
- It lists two links exactly when they share a point that isn't an end of both, and neither is from a node to itself.
- Each pair comes once, with its lower link first, and the pairs are in order.

**Where the proofs stop.**
- They don't say that the tree has nearly as many nodes as it could. A few nodes may hold the socket that all the rest need, or use links that clash with the only way to them.
- Apart from exchanging one end node and keeping a tree that's quoted at 0, they don't say that the tree is cheap, or that it goes around a dear quote or does without a dear cable.
- They don't say how long a call takes, or that there's enough memory. The search's one recursion is at most 33 calls deep, and they assume that the stack has room for that.
- A problem of 2^32 nodes or more panics.
- They assume the claims of Stet's own libraries, such as those of its sorts.

`stet add` proves the package's guards again, which takes about two minutes the first time. It still counts the package's calls of `panic` and its loops, since it doesn't read the claims that rule those out.

**Also checked on every call.** The three functions that connect test their tree against what's said of trees above, apart from the exchanges and the lower bound. That's proved never to fail, and is there in case a changed search is built without its proofs.

**Only tested.** These are for problems with no clashes or quotes, except where they say otherwise.
- That the lower bound is as high as the cheapest spanning tree, against Prim's method, with quotes too.
- That the merges cost the same as the textbook method's, with one cable and only a load limit.
- That replacing one link by another gives no cheaper tree over the same nodes, with quotes too.
- That where the links have no cycle, as in a line with spurs, and only sockets and depth limit the tree, it has as many nodes as any tree could.
- That `connect_quoted` with no quotes gives the same trees as the other two, and that a quoted link's length makes no difference, with clashes too.
- That a tree that pays a quote is no worse than `connect`'s without the links quoted above 0, and how often farms go around a pipeline.
- Which branches the merges keep when the hub has too few sockets.
- That in a small problem, no node at the end of a branch keeps out a chain of two others.
- That fields with long branches, of up to 1,200 nodes, take seconds and not minutes.
- How often a farm that just fits is connected in full, whether or not its turbines are alike.
- That where the hub is short of sockets, adding the largest cable, at a fifth more than any other, gives no fewer nodes, nor as many at a higher cost. The first row of the table about large cables is tested too, and the others were measured once.
- How often a farm with no crossings is connected in full, and what it costs.
- That a farm of 200 turbines with no crossings takes under 5 s, if its feeders carry eight and only nearby turbines can be linked. With a link between every two, and two feeders to spare, that it's full in under 10 s, in five shapes and with quotes too. The memory and the other times were measured by hand.
- How good small trees are. Of 1,000 random problems with up to 7 nodes, all got as many nodes as any tree could, and 999 got the cheapest tree over their nodes. With random clashes or random quotes, they're 1,000 and 997. Larger problems will miss more often.
- That large trees get no worse. Eleven kinds of field, with 400 and 1,000 nodes, may not cost more or leave out more nodes than they do today. How far those are from the best isn't known.

## Changing the search
The search's proofs are about a `Shape` (src/shape.stet), which is just each node's link to its parent. A `Forest` is proved to agree with its shape, and each stage says what it does to that. The lemmas are in src/proofs/.

Four scripts are too slow for `stet test`, so run them by hand. slow/largest_fields.sh holds the fields of 10,000 nodes to their records, slow/uncrossed_farms.sh does that for the farms with no crossings, slow/mixed_farms.sh for those whose turbines aren't all alike, and slow/new_user.sh checks that a new project can add the package and release the example above.
