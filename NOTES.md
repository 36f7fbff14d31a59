# Notes
## Rules that must always hold
1. Every connected node has exactly one path to the hub, over links that I offered. Every other node is listed as unattached.
2. No branch is overloaded, no node is too deep, no node has more links than sockets, and no tree uses both links of a clash.
3. Each link's cable can carry the total load behind it, and no cheaper cable could.
4. A link with a quote costs exactly its quote, and any other costs its length times its cable's price. The tree's cost is the total of the links that are built.
5. No tree over the same nodes costs less than the lower bound.
6. No node is left out if one of its links could attach it to the tree as it stands, within the limits and without a clash.
7. No exchange of one end node for one unattached node gives a cheaper tree within the limits and without a clash, counting every cable that changes size. An end node is a connected node with nothing behind it. Its link is gone, so a clash with that doesn't count.
8. If the tree that I get without listing my clashes has none of them, listing them doesn't give me fewer nodes, or as many at a higher cost. An empty list of clashes or quotes changes nothing.
9. If the links quoted at 0 are a tree over every node, within the limits and with no clash, every node is connected and the cost is 0.
10. Two links are listed as crossing exactly when they share a point that isn't an end of both. A link from a node to itself is in no pair.
11. I get a tree or a true reason for a refusal, and never a panic or a hang, for any problem of fewer than 2^32 nodes.
12. No recorded field connects fewer nodes than its record, costs more for as many, or takes more than about twice as long.

## Other rules
- A farm that just fits, of any shape, should nearly always be connected in full, and cost about as much with crossings forbidden as without. With crossings allowed, that goes too for a farm in which some turbines have one socket, and for one of up to 40 turbines of two sizes. A full tree needn't always be found, so long as README.md says how often it is.
- A farm of 200 turbines takes a few seconds at most, including finding its crossings. If its turbines are alike and there's a link between every two, it takes under 10 seconds, with or without quotes, and no more than 4.4 GB. Much longer strings may be slower, so long as README.md gives their times.
- If the hub has too few sockets for everyone, it starts from the branches with the most nodes, and of those the shortest, or the cheapest if any branch has a quote to pay. After that, nodes are only given up for a larger number of others, or one for one to lower the cost. More than 64 at a time are only given up for the sake of a socket, or of a link that they clash with.
- If an exchange would leave the cost as it is, either node may have the place.
- Of the adequate cables with the lowest price, a link gets the first in the list.
- A link from a node to itself is accepted, and never used. Two nodes may have several links between them, each with its own quote or none.
- An end of a link is a point, whichever node stands there. So links that only meet where two nodes share a position don't cross, and a link between two such nodes is a single point.
- In finding crossings, a coordinate that's out of range is refused even if its node has no link, and a link from a node to itself is refused if that node has no position.
