test "rivals are found the same way as a list or as bits" (
  links: List<u8>,
  built: List<u8>,
  most: u8,
) {
  in_order = links.map(link => Size(link)).sorted()
  var rivals = Rivals.few([])
  for link in in_order { rivals.add(link, most % 8) }
  expect (rivals is :many(_)) == (links.size > most % 8)

  built_links = BitSet.of(built.map(link => Size(link)))
  first = in_order.first_where(link => built_links.has(link))
  expect rivals.first_among(built_links) == first
  expect rivals.has_any(built_links) == (first is not none)
}
