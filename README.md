# branchtree
Connects nodes to a hub cheaply when each branch has a load limit, each node has few sockets and no chain may run too deep.
