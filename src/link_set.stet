// A set of links, such as those that one link can't be built with.

import bitset { BitSet }

// Where every two nodes are linked, a link may cross thousands. Those are kept as bits, which take
// less room and are tested 64 at a time.
pub type LinkSet = few(List<Size>) | many(BitSet)

pub spec fn LinkSet.has(self, link: Int) -> Bool {
  match self {
    :few(links) => any other in links { other == link }
    :many(links) => links.has(link)
  }
}

// They're turned into bits once there are more than `most_listed`.
pub fn LinkSet.add(edit self, link: Size, most_listed: Size) {
  claim never panics
  claim terminates
  claim every other: Int { @has(other) == (other == link or (old self).has(other)) }

  match edit self {
    :many(links) => links.add(link)
    :few(links) => {
      links.push(link)
      if links.size > most_listed { self = :many(BitSet.of(links)) }
    }
  }
}

pub fn LinkSet.has_any(self, built: BitSet) -> Bool {
  claim never panics
  claim terminates
  claim result == any link: Int { @has(link) and built.has(link) }

  match self {
    :few(links) => links.any(link => built.has(link))
    :many(links) => links.has_any(built)
  }
}

pub fn LinkSet.first_among(self, built: BitSet) -> Size? {
  claim never panics
  claim terminates
  claim if result is some(link) {
    @has(link) and built.has(link)
  } else {
    every link: Int { not (@has(link) and built.has(link)) }
  }

  match self {
    :few(links) => links.first_where(link => built.has(link))
    :many(links) => {
      var both = copy links
      both.retain_all(built)
      both.first_from(0)
    }
  }
}
