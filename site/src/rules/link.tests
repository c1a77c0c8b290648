import ./deal { Deal }

fn wild(species: Species, seed: u32) -> Site { :wild(Deal { species, pair_count: 2, seed }) }

test "a puzzle goes by its number, and a wild tree by its kind and its seed" {
  (name, site) = each(
    ("1", Site.puzzle(:windfall)),
    ("6", Site.puzzle(:bumper)),
    ("9", Site.puzzle(:grandfather)),
    ("apple-359803", wild(:apple, 359_803)),
    ("hawthorn-2005", wild(:hawthorn, 2005)),
    ("oak-4294967288", wild(:oak, 4_294_967_288)),
  )
  expect name_of(site) == name and site_named(name) == site
}

test "each tree that the orchard gives is found by its name" {
  set_time_limit(120s)
  wild_trees = List.filled_by(20, i => Site.wild(orchard.wild_deal(u32(49_999 * i))))
  for site in Puzzle.all.map(puzzle => Site.puzzle(puzzle)) + wild_trees {
    expect site_named(name_of(site)) == site
  }
}

test "nothing else names a tree" {
  // The last of these would be apple-359803 if it wrapped round.
  name = each(
    "0",
    "10",
    "",
    "-",
    "-1",
    "06",
    "+6",
    " 6",
    "6-1",
    "windfall",
    "apple",
    "apple-",
    "birch-7",
    "Apple-359803",
    "apple-0359803",
    "apple--359803",
    "apple-359803-1",
    "apple-359803.",
    "9223372036854775808",
    "apple-99999999999",
    "apple-4295327099",
  )
  expect site_named(name) is none
}

test "a deal that the orchard passes over, for being won too soon, isn't a wild tree" {
  expect orchard.wild_deal(359_800).seed == 359_818
  expect site_named("apple-{each(359_800..359_803)}") is none
}
