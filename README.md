# branchtree
A Stet package that connects nodes to a hub cheaply when each branch has a load limit, each node has few sockets and no chain may run too deep, as with turbines around a substation or sensors around a gateway.

You give it candidate links, loads, cable sizes and limits. It returns a tree, the cheapest adequate cable for each link, the nodes that it couldn't attach, and a lower bound on the cost.

## Using it
Add it to your project with `stet add DIR local/branchtree`, where DIR is this folder.

```stet
import local/branchtree { Cable, Link, Node, Problem }

fn main() {
  sensor = Node { load: 4, max_links: 2 }
  tree = branchtree.connect(Problem {
    nodes: [Node {}, sensor, sensor, sensor],  // Node 0 is the hub.
    links: [
      Link { a: 0, b: 1, length: 10 },
      Link { a: 0, b: 2, length: 20 },
      Link { a: 1, b: 2, length: 12 },
      Link { a: 2, b: 3, length: 5 },
    ],
    cables: [Cable { capacity: 5, price: 2 }, Cable { capacity: 20, price: 3 }],
    max_branch_load: 10,
    max_depth: 3,
  })

  for node, slot in tree.uplinks {
    uplink = slot else continue
    Console.print("{node} to {uplink.parent}: load {uplink.load} on cable {uplink.cable}")
  }

  Console.print("cost {tree.cost}, lower bound {tree.lower_bound}, unattached {tree.unattached}")
}
```
```text
1 to 0: load 4 on cable 0
2 to 0: load 8 on cable 1
3 to 2: load 4 on cable 0
cost 90, lower bound 54, unattached []
```

demo/main.stet cables a wind farm from its turbines' positions, and branchtree.stet describes every field.

- Nodes, links and cables are named by their positions in your lists. Loads, lengths and prices are whole numbers from 0 up, in any units. A link costs its length times its cable's price.
- Every limit is optional. `max_branch_load` limits each link into the hub, `max_depth` the links between a node and the hub, and a node's `max_links` all of its links, including the one toward the hub. The hub can have a `max_links` too.
- `unattached` lists the nodes that the search found no place for. Another tree may have room for them, and even for many of them. That's likeliest when most nodes have just two sockets. It doesn't happen where the links are a line with spurs off it, and only sockets limit the tree.
- More nodes come before a lower cost, and it's their number that counts, not their load. So a heavy node may be given up for two light ones. But the search doesn't look for the lightest nodes, and where the loads differ and not all can fit, it may connect far fewer than would.
- When not every node fits, there's no way to save by dropping one end node, which is a connected node with nothing behind it, and attaching one unattached node to what remains. A cheaper choice that takes several exchanges at once may still be missed.
- `lower_bound` is the shortest spanning tree of the connected nodes, with no limits, at the lowest cable price. With tight limits, even the best tree can cost several times as much.
- `connect` fails with a `BadProblem` if the hub or a link's end isn't a node, if there are no cables, or if the total load or a tree's cost could overflow an Int.

## Farms that just fit
A farm whose feeders all have to be full is nearly always connected in full, but that isn't promised. tests/tight_farms.tests draws 100 farms of each kind below. Each has 80 turbines with two sockets, and ten feeders that carry eight. The hub can be linked to any turbine, and two turbines to each other if they're less than 3,200 apart.

| Farm | Connected in full |
|-|-:|
| Rows of turbines 1,000 apart, with each up to 300 out of place in both directions | 100 |
| The same, with strings limited by depth and not by load | 100 |
| Scattered at random, with as much ground for each turbine | 100 |
| Scattered, with three sockets | 100 |
| Scattered, with loads of 1 and 2, and feeders that carry 12 | 99 |
| Scattered, with links only between turbines less than 2,400 apart | 92 |

A scattered farm may have no full tree at all, so some of the misses may not be the search's.

## How it searches
It's a heuristic, so a cheaper or a fuller tree may exist. The same problem always gives the same tree.

1. Each node with a link to the hub starts as its own branch, and the others join where there's the most room.
2. Branches are merged by the Esau-Williams savings method, counting the thicker cables that a merge calls for.
3. Subtrees are moved aside to make room for any nodes that are left.
4. A small subtree is given up wherever that's found to let in more nodes. So is one of any size, if its socket could lead to more.
5. A node that's still left out bumps another from a full branch, and that one bumps a third, and so on toward a branch with room. A chain is given up after 64 bumps, and the step is given up if the 16 likeliest nodes all fail.
6. Subtrees are moved, end nodes are exchanged for nodes that were left out, and links are swapped, while the cost falls.

The time grows with the number of nodes times the size of the branches, and with how tight the limits are. These are from bench/main.stet and tests/long_branches.tests, on one core, with 10 to 15 candidate links at each node:

| Field | 1,000 nodes | 10,000 nodes |
|-|-:|-:|
| Branches of 10 | 0.02 s | under 1 s |
| Branches of 100 | 0.1 s | 2.5 s |
| Few nodes can reach the hub, and the limits are tight | 0.1 to 0.4 s | 10 to 70 s |
| Chains that are hundreds of links deep | up to 15 s | about 10 minutes, by estimate |

## What's proved and tested
**Proved, for every problem.** The claims are on `connect` in branchtree.stet, their terms are in src/rules.stet, and proved.stet shows that those give one path and overload nothing.
- `connect` comes to an end, and doesn't panic: no index is out of range and no sum overflows.
- It refuses a problem exactly when one of the reasons above holds, and the reason that it gives is true.
- Every connected node has exactly one path to the hub, over links that you offered.
- The limits on branch load, depth and links per node all hold.
- Each link's load is the total of the nodes behind it. Its cable can carry that, and no cheaper cable can.
- The costs are those of the links and cables that were chosen.
- `unattached` is exactly the nodes, other than the hub, that aren't connected.
- No link could attach one of them to the tree as it stands, without breaking a limit. So with no limits, and a cable that can carry the whole load, every node in reach is connected.
- No tree that keeps the limits, and differs only by dropping one end node and attaching one unattached node, costs less. That counts every cable that changes size.
- No tree over the same nodes costs less than `lower_bound`, whatever limits it breaks.

**Where the proofs stop.**
- They don't say how long a call takes, or that there's enough memory. The search's one recursion is at most 33 calls deep, and they assume that the stack has room for that.
- A problem of 2^32 nodes or more panics.
- They assume the claims of Stet's own libraries, such as those of its sorts.
- Apart from those single exchanges, they don't say that the tree is cheap, or that it has nearly as many nodes as it could. A tree of one node meets them, if that node is the cheapest to take the hub's only socket, and has no other.

`stet add` proves the package's guards again, which takes about a minute the first time. It still counts the package's calls of `panic` and its loops, since it doesn't read the claims that rule those out.

**Also checked on every call.** `connect` tests its tree against what's said of trees above, apart from the exchanges and the lower bound. That's proved never to fail, and is there in case a changed search is built without its proofs.

**Only tested.**
- That the lower bound is as high as the shortest spanning tree, against Prim's method.
- That the merges cost the same as the textbook method's, with one cable and only a load limit.
- That replacing one link by another gives no cheaper tree over the same nodes.
- That where the links have no cycle, as in a line with spurs, and only sockets and depth limit the tree, it has as many nodes as any tree could.
- Which branches the merges keep when the hub has too few sockets.
- That in a small problem, no node at the end of a branch keeps out a chain of two others.
- That fields with long branches, of up to 1,200 nodes, take seconds and not minutes.
- How often a farm that just fits is connected in full.
- How good small trees are. Of 1,000 random problems with up to 7 nodes, all got as many nodes as any tree could, and 997 got the cheapest tree over their nodes. Larger problems will miss more often.
- That large trees get no worse. Eleven kinds of field, with 400 and 1,000 nodes, may not cost more or leave out more nodes than they do today. How far those are from the best isn't known.

## Changing the search
The search's proofs are about a `Shape` (src/shape.stet), which is just each node's link to its parent. A `Forest` is proved to agree with its shape, and each stage says what it does to that. The lemmas are in src/proofs/.

Two scripts are too slow for `stet test`, so run them by hand. slow/largest_fields.sh holds the fields of 10,000 nodes to their records, and slow/new_user.sh checks that a new project can add the package and release the example above.
