# Notes
## Open questions about the spec
- Should a farm of unlike turbines nearly always be full when crossings are forbidden too? For now that's only asked where they're allowed, as in the ticket's cases. With none allowed and full feeders, about half of the farms of 40 are full, and few of 80.
- Do the 10 seconds hold for a fully linked farm of unlike turbines? For now they're asked of one whose turbines are alike. With one socket at the end of each row, it takes about 10.

## Rules that must always hold
1. Every connected node has exactly one path to the hub, over links that I offered.
2. No branch is overloaded, no node is too deep, and no node has more links than sockets.
3. Each link's cable can carry the total load behind it, and no cheaper cable could.
4. No node goes missing: each is either connected or listed as unattached.
5. The cost that I'm quoted is the cost of the links and cables that I'm given.
6. No tree over the same nodes costs less than the lower bound.
7. No node is left out if one of its links could attach it to the tree as it stands, within the limits and without a clash.
8. I get a tree or a true reason for a refusal, and never a panic or a hang, for any problem of fewer than 2^32 nodes.
9. No exchange of one end node for one unattached node gives a cheaper tree within the limits and without a clash, counting every cable that changes size. An end node is a connected node with nothing behind it. Its link is gone, so a clash with that doesn't count.
10. No tree uses both links of a clash.
11. If the tree that I get without listing my clashes has none of them, listing them doesn't give me fewer nodes, or as many at a higher cost.
12. Two links are listed as crossing exactly when they share a point that isn't an end of both. A link from a node to itself is in no pair.
13. A link with a quote costs exactly its quote if it's built, and any other costs its length times its cable's price.
14. An empty list of quotes or clashes changes nothing.
15. No recorded field connects fewer nodes than its record, costs more for as many, or takes more than about twice as long.
16. If the links quoted at 0 are a tree over every node, within the limits and with no clash, every node is connected and the cost is 0.

## Other rules
- The search weighs a link with a quote at that quote, and its length counts for nothing. A quote lifts no limit, even at 0, and apart from rule 16 a link quoted at 0 needn't be kept. The link's cable, clashes and crossings are as for any other.
- With no clashes, a tree that pays a quote is no worse than the one that I'd get by leaving out the links quoted above 0. Where some quotes have to be paid, a way around the others may be missed, so long as README.md says so.
- A quote is refused if it names a link that doesn't exist, and the reason gives that link's position.
- Clashes stay apart from the problem, and quotes from the links.
- The hub has its own limit on links, like any node. A node's link toward the hub takes one of its sockets.
- The lower bound covers only the connected nodes. It ignores clashes, as it does every limit, and counts a link with a quote at that quote.
- More nodes come before a lower cost, and it's their number that counts, not their load. The search needn't find the lightest nodes, so long as README.md gives that limit.
- A farm that just fits, of any shape, should be connected in full. A full tree needn't always be found, so long as README.md says how often it is. That goes for a farm with crossings forbidden too, which should cost about as much as one without.
- With crossings allowed, a farm that fits is nearly always connected in full even if some turbines have one socket, and so is one of up to 40 turbines of two sizes. README.md says how often for each kind, at 40 and 80 turbines, with crossings allowed and forbidden.
- Where the offered links are one line from the hub with spurs off it, and only sockets limit the tree, a spur never cuts off a rest of the line that could connect more nodes than the spur does, however many spurs there are. It needn't search every tree.
- If an exchange would leave the cost as it is, either node may have the place. A cheaper choice that takes several exchanges at once may be missed, so long as README.md says so.
- Offering one more large, dear cable seldom raises the cost by more than a few percent, and the cable is still used where it connects more nodes. The cost may sometimes rise, so long as README.md gives what was measured.
- Of the adequate cables with the lowest price, a link gets the first in the list.
- A link from a node to itself is accepted, and never used. Two nodes may have several links between them.
- If the hub has too few sockets for everyone, it starts from the branches with the most nodes, and of those the shortest, or the cheapest if any branch has a quote to pay. After that, nodes are only given up for a larger number of others, or one for one to lower the cost. More than 64 at a time are only given up for the sake of a socket, or of a link that they clash with.
- A problem is refused as too costly if its dearest link, times its number of nodes other than the hub, doesn't fit in an Int. For that, a link counts at its quote, or else at its length times the highest price. So leave out a link that can't be built, and don't give it a huge length or quote.
- A clash may name its links in either order, and may be listed more than once. It's refused if it names a link that doesn't exist, or the same link twice, and the reason gives its position.
- An end of a link is a point, whichever node stands there. So links that only meet where two nodes share a position don't cross, and a link between two such nodes is a single point.
- A coordinate beyond 1,000,000,000 either way is refused even if its node has no link, and a link from a node to itself is refused if that node has no position.
- A farm of 200 turbines takes a few seconds at most, including finding its crossings. With a link between every two it takes under 10 seconds, with or without quotes, and no more than 4.4 GB. Much longer strings may be slower, so long as README.md gives their times.
- Programs that use the package build unchanged, even if they name every field of a problem or a link, or match on every reason for a refusal.
