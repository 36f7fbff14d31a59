# branchtree
branchtree is a Stet package that plans how to cable nodes to a hub, as with turbines around a substation or sensors around a gateway. The cheapest tree usually overloads a cable, so it looks for a cheap one that keeps your limits on each branch's load, each node's sockets and each chain's depth.

You give it the nodes' loads, the links that could be built and the cables that you can buy. It returns a tree, the cheapest adequate cable for each link, the nodes that it couldn't attach, and a lower bound on the cost. It can also keep cables from crossing, and take a quoted price for any link.

The tree always keeps your limits, and the same problem always gives the same tree. But the search is a heuristic, so a cheaper or a fuller tree may exist.

## Getting started
To see it cable a small wind farm, run `stet run demo/main.stet` in this folder.

To use it in your own project, run `stet add DIR local/branchtree` there, where DIR is this folder. That proves the package's guards again, which takes about two minutes the first time. Then save this program as src/main.stet, and run it with `stet run src/main.stet`. It connects three sensors, then takes quotes for two links, and then forbids crossings.

```stet
import local/branchtree { Cable, Link, Node, Position, Problem, Quotes, Tree }

fn main() {
  sensor = Node { load: 4, max_links: 2 }
  problem = Problem {
    nodes: [Node { max_links: 2 }, sensor, sensor, sensor],  // Node 0 is the hub.
    links: [
      Link { a: 0, b: 1, length: 40 },
      Link { a: 0, b: 2, length: 30 },
      Link { a: 1, b: 3, length: 30 },
      Link { a: 0, b: 3, length: 50 },
      Link { a: 1, b: 2, length: 50 },
    ],
    cables: [Cable { capacity: 5, price: 2 }, Cable { capacity: 20, price: 3 }],
    max_branch_load: 10,
    max_depth: 3,
  }

  show("As offered", branchtree.connect(problem))

  // Links 3 and 4 are the diagonals of a rectangle, and each is quoted at a low price.
  var quotes = Quotes()
  quotes[3] = 20
  quotes[4] = 10
  show("With quotes", branchtree.connect_quoted(problem, quotes))

  // The diagonals cross, so only one of them can now be built.
  corners = [(0, 0), (40, 0), (0, 30), (40, 30)].map(((x, y)) => Position { x, y })
  clashes = branchtree.crossings(corners, problem.links)
  show("With no crossings", branchtree.connect_quoted(problem, quotes, clashes))
}

fn show(title: Str, tree: Tree) {
  Console.print("{title}: cost {tree.cost}, bound {tree.lower_bound}, unattached {tree.unattached}")
  for node, slot in tree.uplinks {
    uplink = slot else continue
    Console.print("  {node} to {uplink.parent}: load {uplink.load} on cable {uplink.cable}")
  }
}
```
It prints this:
```text
As offered: cost 240, bound 200, unattached []
  1 to 0: load 8 on cable 1
  2 to 0: load 4 on cable 0
  3 to 1: load 4 on cable 0
With quotes: cost 120, bound 90, unattached []
  1 to 2: load 4 on cable 0
  2 to 0: load 8 on cable 1
  3 to 0: load 4 on cable 0
With no crossings: cost 140, bound 90, unattached []
  1 to 3: load 4 on cable 0
  2 to 0: load 4 on cable 0
  3 to 0: load 8 on cable 1
```

## Using it
branchtree.stet describes every field. Nodes, links and cables are named by their positions in your lists. Loads, lengths, prices and quotes are whole numbers from 0 up, in any units.

**Every limit is optional.** A branch is all that hangs from one of the hub's links, or feeders, and `max_branch_load` limits its load. `max_depth` limits the links between a node and the hub. A node's `max_links` is its number of sockets, and its link toward the hub takes one. The hub can have a `max_links` too.

**More nodes come before a lower cost,** and it's their number that counts, not their load. `unattached` lists those that the search found no place for, though another tree may have room for them. `lower_bound` is the cost of the cheapest spanning tree of the connected nodes, with no limits or clashes, and each link at its quote or else at the lowest cable price. With tight limits, even the best tree can cost several times as much.

**A clash is a pair of links that can't both be built.** Pass a list of them to `connect_avoiding(problem, clashes)`, or last to `connect_quoted`. Each is a `Clash { first, second }`, and may come in either order and more than once. `crossings` lists the pairs that cross, taking each link as the straight line between its nodes. Meeting end to end isn't a crossing, but overlapping, or running over the other's end, is.

**A quote is one sum for a link, cable included,** as where it goes over a pipeline. The search weighs the link at its quote and ignores its length, so it goes around a dear one where it finds that cheaper. A quote lifts no limit, and the link's cable and clashes are as for any other. Leave out a link that must never be built, and don't give it a huge quote or length. Quote cables that are already laid at 0. They're kept if they're a tree over every node within the limits, but some may be replaced if they miss a node or make a loop.

**Bad input is refused with a reason.**
- It's a `BadProblem` if the hub or a link's end isn't a node, if there are no cables, or if the total load doesn't fit in an Int. It's one too if the dearest link, times the number of nodes other than the hub, doesn't fit. For that, a link counts at its quote, or else at its length times the highest price.
- It's a `BadClash`, with the pair's position, if a pair names a link that doesn't exist, or the same link twice.
- It's a `BadQuote`, with the link's position, if a link that doesn't exist has a quote.
- `crossings` fails with a `BadLayout` that names a node if one of its coordinates is outside -1,000,000,000 to 1,000,000,000, or a link if it ends at a node with no position.

## What's proved and what's only tested
**This is proved for every problem.** The claims are in branchtree.stet and proved.stet, and their terms are in src/rules.stet and src/crossing_rules.stet. An end node is a connected node with nothing behind it.

These hold for `connect`, `connect_avoiding` and `connect_quoted`:
- Each comes to an end, and doesn't panic: no index is out of range and no sum overflows.
- Each refuses a problem exactly when one of the reasons above holds, and says which.
- Every connected node has exactly one path to the hub, over links that you offered.
- The limits on branch load, depth and links per node all hold.
- The tree doesn't use both links of any clash.
- If the tree that you'd get without listing your clashes has none of them, you get that same tree.
- Each link's load is the total load of the nodes behind it. Its cable can carry that, and no cable with a lower price can.
- A link with a quote costs exactly its quote, and any other costs its length times its cable's price. The tree's cost is the total of the links that are built, each counted once.
- If the links quoted at 0 are a tree over every node, within the limits and with no clash, every node is connected and the cost is 0.
- `unattached` is exactly the nodes, other than the hub, that aren't connected.
- No link could attach one of them to the tree as it stands, without breaking a limit or making a clash. So with no limits or clashes, and a cable that can carry the whole load, every node in reach is connected.
- You can't save by dropping one end node and attaching one unattached node, without breaking a limit or making a clash. That counts every cable that changes size.
- No tree over the same connected nodes costs less than `lower_bound`, whatever limits it breaks. The bound doesn't count the unattached nodes.

These hold for `crossings`:
- It comes to an end, and doesn't panic. It refuses a layout exactly when one of its two reasons holds, and the reason that it gives is true.
- It lists two links exactly when they share a point that isn't an end of both, and neither is from a node to itself.
- Each pair comes once, with its lower link first, and the pairs are in order.

**The proofs stop here.**
- Beyond the rules above, they don't say that the tree is cheap, or has nearly as many nodes as it could.
- They don't say how long a call takes, or that there's enough memory. The search's one recursion is at most 33 calls deep, and they assume that the stack has room for that.
- A problem of 2^32 nodes or more panics.
- They assume the claims of Stet's own libraries, such as those of its sorts.

Each tree's paths, limits, cables and cost are also checked on every call. That's proved never to fail, and is there in case a changed search is built without its proofs.

**The rest is only tested,** with no clashes or quotes unless it says otherwise.
- The lower bound is as high as the cheapest spanning tree, with quotes too.
- Replacing one link by another gives no cheaper tree over the same nodes, with quotes too.
- Where the links have no cycle, as in a line with spurs, and only sockets and depth limit the tree, it has as many nodes as any tree could.
- In a small problem, no end node keeps out a chain of two others.
- The merges cost the same as the textbook method's, with one cable and only a load limit. They keep the fullest branches when the hub has too few sockets.
- An empty list of quotes changes nothing, and nor does a quoted link's length, with clashes too.
- A tree that pays a quote is no worse than `connect`'s without the links quoted above 0.
- Where the hub is short of sockets, adding a largest cable at a fifth more than any other gives no fewer nodes, nor as many at a higher cost.
- Of 1,000 random problems with up to 7 nodes, all get as many nodes as any tree could, and 999 get the cheapest tree over their nodes. With random clashes or random quotes, 1,000 and 997 do. Larger problems will miss more often.
- Eleven kinds of field, with 400 and 1,000 nodes, cost no more and leave out no more nodes than their records. How far those are from the best isn't known.
- Fields of up to 1,200 nodes with long branches take seconds and not minutes.
- A farm of 200 turbines that are alike, with no crossings and feeders that carry eight, takes under 5 s if only nearby turbines can be linked. With a link between every two, and two feeders to spare, it's full in under 10 s, in five shapes and with quotes too.
- At least 36 of 40 farms are full if they have 40 unlike turbines, scattered around a tree that just fits.
- Tests or the scripts in slow/ check the tables below of how often farms are full, and the first row of the one about large cables. The other figures were measured by hand.

## Measurements
A farm is full if every turbine is connected. Unless it says otherwise, a turbine has two sockets and a feeder carries eight turbines. The hub can be linked to any turbine, and two turbines to each other if they're less than 3,200 apart. Times are on one core, and include finding any crossings.

### Farms that just fit
A farm with no feeder to spare is nearly always full if crossings are allowed, but that isn't promised. These have 80 turbines and ten feeders. Some of the scattered ones may have no full tree at all.

| Farm | Full, of 100 |
|-|-:|
| Rows of turbines 1,000 apart, with each up to 300 out of place in both directions | 100 |
| The same, with strings limited by depth and not by load | 100 |
| Scattered at random, with as much ground for each turbine | 100 |
| Scattered, with three sockets | 100 |
| Scattered, with loads of 1 and 2, and feeders that carry 12 | 100 |
| Scattered, with links only between turbines less than 2,400 apart | 92 |

### Farms with no crossings
The cost is a share of what the same farms cost with crossings allowed, over those that are full both ways. It's lower only because the search that avoids clashes is a longer one.

| 100 farms of 80 turbines | Full, with no feeder to spare | Cost | With two to spare | Cost |
|-|-:|-:|-:|-:|
| Uneven rows | 100 | 91% | 100 | 97% |
| Scattered over a square | 98 | 90% | 100 | 98% |
| The same, with three sockets | 99 | 97% | 100 | 99% |
| Scattered over a strip, four times as long as it's wide | 86 | 93% | 100 | 99% |
| Scattered over an L | 88 | 91% | 100 | 98% |

Larger farms of the same five kinds are full less often.

| Turbines | Time | Full, with no feeder to spare | With two to spare | Most turbines left out |
|-:|-:|-:|-:|-:|
| 80 | about 0.2 s | 471 of 500 | 500 of 500 | 5 |
| 200 | 0.5 to 1 s | 43 of 100 | 89 of 100 | 7 |
| 1,000 | 5 to 8 s | 0 of 5 | 0 of 5 | 74 |

### Turbines that aren't all alike
These are uneven rows of eight. In one kind, the last turbine of each row has one socket. In the other, each row has four turbines of 8 MW and then four of 10, and a feeder carries 72. The table gives how many of 100 farms are full with one feeder for each row, and in brackets with two to spare.

| Kind | Turbines | Crossings allowed | Crossings forbidden |
|-|-:|-:|-:|
| One socket | 40 | 100 (100) | 59 (99) |
| One socket | 80 | 100 (100) | 13 (42) |
| Two sizes | 40 | 100 (100) | 42 (100) |
| Two sizes | 80 | 100 (100) | 2 (100) |

With crossings forbidden, up to 5 turbines were left out, and it isn't known how many of those farms have a full tree. Each farm took under 2 s. Of ten farms of 200 turbines with full feeders and crossings allowed, all were full with one socket, and two with two sizes. With crossings forbidden none was, and up to 20 turbines were left out.

### Offering a large cable
You needn't trim your catalog. A large, dear cable is used where it connects more nodes, and otherwise seldom raises the cost by more than a few percent. These are 100 scattered farms of 80 turbines with three sockets. Their cables carry 3, 5 and 8 turbines at prices of 200, 280 and 400, and a fourth is added. In the last row, half of the farms rose by over 2%.

| The hub | The fourth cable | More turbines | Fewer | As many, at over 5% more | Largest rise |
|-|-|-:|-:|-:|-:|
| 12 sockets, and only short links | 16 at 1,200 | 19 | 0 | 0 | none |
| The same | 80 at 4,000 | 19 | 0 | 0 | none |
| The same | 9 at 470 | 19 | 0 | 0 | 5% |
| The same, with crossings forbidden | 16 at 1,200 | 34 | 0 | 0 | none |
| A socket and a link for every turbine | 16 at 1,200 | 0 | 0 | 4 | 8% |

### Time and memory
With no clashes, the time grows with the number of nodes times the size of the branches, and with how tight the limits are. These fields have 10 to 15 candidate links at each node.

| Field | 1,000 nodes | 10,000 nodes |
|-|-:|-:|
| Branches of 10 | 0.02 s | under 1 s |
| Branches of 100 | 0.1 s | 2.5 s |
| Few nodes can reach the hub, and the limits are tight | 0.1 to 0.4 s | 10 to 70 s |
| Chains that are hundreds of links deep | up to 15 s | about 10 minutes, by estimate |

If the first tree that's found has a clash, the search takes much longer. These farms have 200 turbines in 25 rows and no crossings, and the quotes are on every third link.

| Farm | No quotes | With quotes |
|-|-:|-:|
| Every two linked, strings of 8, and 27 feeders | 4 to 5 s | 4 to 6 s |
| The same, with 25 feeders, which leaves 3 turbines out | 6 s | 6 s |
| The same, with 27 feeders and one socket at the end of each row, which leaves 12 out | 10 s | 9 s |
| Every two linked, and four strings of 50 | 14 s | 11 s |
| Only nearby turbines linked, and four strings of 50 | 3 s | 10 s |

Linking every two is seldom much cheaper, and takes 0.9 GB for the list of 49 million crossings. So offer only nearby links for a much larger farm. `crossings` takes under a second for 12,000 links, and half a minute for 70,000.

## Limits
**The search can leave out nodes that would fit.** That's likeliest when most nodes have just two sockets.
- It doesn't look for the lightest nodes. Where the loads differ and not all can fit, it may connect far fewer than would.
- A few links that clash can shut out many nodes. Say five nodes each have just a link to the hub, and those links all clash with the only way to a line of 100 others. The five are connected and the line is left out, though it would win against four. Eight shut it out even if each has a second link that clashes with nothing, so that all could be connected.
- Long branches do much worse with no crossings. On a narrow road of 1,200 nodes, which needs three branches side by side, 759 were left out, where none are if crossings are allowed.
- Quotes can lose turbines, though they change no limit. A farm of 25 rows and 25 feeders with no crossings is full, and loses 4 turbines once each of the hub's links is quoted at 400 times its length.
- A farm that just fits often isn't full if one turbine needs a feeder of its own. Twenty farms of ten uneven rows were all full. With an eleventh feeder, and one more turbine whose only link is to the hub, about half were.
- A capacity that never binds can change who is connected. In 100 scattered farms of 80 turbines with no loads, ten feeders and a depth limit of 8, a cable of capacity 1 filled all, and one of capacity 0 filled 75.

**It can miss a cheaper tree.**
- It may miss a saving that takes several exchanges of nodes at once, or one that takes both a quoted link and more load on that link.
- When only half of a farm fits, the tree can be a quarter dearer than it need be. Farms of 200 scattered turbines with 12 feeders cost up to about that much more than with crossings forbidden.
- Where some quotes have to be paid, a way around the others may be missed. Twenty farms with one feeder to spare all went around a pipeline of dear quotes, but two went over it once an outlying turbine had a still dearer link.
- A pipeline that has to be crossed is often crossed more than it need be. With one down the middle of 25 rows, a single feeder for all 200 turbines and no crossings, the tree paid three quotes where one would do, and cost a quarter more.

**Some problems are slow, or are refused.**
- With no crossings, fields of 1,000 nodes with branches of 100 or more took up to 30 s, and one of 10,000 took 90 s. With quotes to pay, fields of 10,000 took up to 3 minutes.
- One clash can turn seconds into minutes. A line of 10,000 nodes, with one more node beside the hub, took 3 s. It took about 2 minutes once the shorter of that node's two links clashed with the line's first.
- A hub with too few sockets is slow, even if each node has just a link to it. With sockets for half of the nodes, 10,000 took 10 to 20 s, and 40,000 nearly 3 minutes.
- One huge quote gets a problem refused, even if its link isn't needed. Three nodes in a triangle, with one link quoted at 2^62, are refused as too costly.

## How it searches
It first finds a tree as if there were no clashes. If that has a clash, it does all that follows again with the clashes as a limit. If the links quoted at 0 connect every node within the limits, they're the tree (src/laid.stet). Otherwise it runs one search, whose stages are in src/stages.stet:

1. Each node with a link to the hub starts as its own branch, and the others join where there's the most room.
2. Branches are merged by the Esau-Williams savings method, counting the thicker cables that a merge calls for. If the hub still has too many, the weakest are taken apart.
3. Subtrees are moved aside to make room for any nodes that are left.
4. A small subtree is given up wherever that's found to let in more nodes. So is one of any size, if its socket could lead to more, or a link that it clashes with does. After any such gain, it goes back to step 3.
5. A node that's still left out bumps another from a full branch, and that one bumps a third, and so on toward a branch with room.
6. If there are clashes, the tree is rebuilt. It's taken apart around each node in turn, 100 times over, and put together again in an order that a fixed seed gives.
7. If nodes are still left out, and some have one socket or the loads differ, the tree is repacked, unless counting rules out a full tree. A few branches at a time are taken apart, and their nodes are dealt out again, the most awkward first. If that gains nodes, the tree is rebuilt to lower its cost.
8. Subtrees are moved, end nodes are exchanged for nodes that were left out, and links are swapped, while the cost falls. Any nodes that then fit are attached.

Until the tree is full, those stages take any cable and any link, however dear. So second searches follow, with less to choose from. Each takes about as long as the first, or longer if it's a tight fit.

- **Without the dear cables** (src/downsizing.stet). A cable is dear if it costs at least a fifth more than the next size down. The search is run with branches too light to need the largest dear cable, then the next too, and so on while the smaller ones could carry as many nodes. That's skipped if the hub has a socket and a link for every node.
- **Without the dear quotes** (src/detour.stet). If the tree pays a quote, the search is run without the links quoted above half of the dearest that it pays. If the better tree still pays one, it's run without any that's quoted above 0, unless those are the same links. Each of these has its own searches without the dear cables. With more than ten million clashes, one is skipped if the tree without the clashes pays a quote that it would avoid.

A second search's tree is a new start for the search before it, and goes through steps 3 to 5 and 8 with that one's links and cables (src/restart.stet). It's kept if it then has more nodes, or as many at a lower cost.

## Changing it
NOTES.md has the rules that must always hold. Users' programs may name every field of a `Problem` or a `Link`, and match on every reason for a refusal, so don't add to those.

The search's proofs are about a `Shape` (src/shape.stet), which is just each node's link to its parent. A `Forest` is proved to agree with its shape, and each stage says what it does to that. The lemmas are in src/proofs/.

| Where | What belongs there |
|-|-|
| x.tests, beside x.stet | Tests of that one module. src/samples.tests has the helpers that tests share. |
| tests/ | Tests of the whole package, called as a user would, with a file for each subject. `stet test` runs them. |
| test/ | Scripts that hold an optimized build to a time limit. `stet test --scripts` runs them. |
| slow/ | Scripts that take minutes. Run each by hand from the project's top, after a change to the search. Three hold large fields and farms to their records, and new_user.sh runs the example above in a new project. |
| bench/ | The programs that those scripts build, and in fields.stet the made-up farms that they and the tests share. |

Before a change lands, `stet prove --thorough` and `stet test --thorough --scripts` have to pass.
