test "links are found the same way as a list or as bits" (
  links: List<u8>,
  built: List<u8>,
  most: u8,
) {
  in_order = links.map(link => Size(link)).sorted()
  var clashing = LinkSet.few([])
  for link in in_order { clashing.add(link, most % 8) }
  expect (clashing is :many(_)) == (links.size > most % 8)

  built_links = BitSet.of(built.map(link => Size(link)))
  first = in_order.first_where(link => built_links.has(link))
  expect clashing.first_among(built_links) == first
  expect clashing.has_any(built_links) == (first is not none)
}
