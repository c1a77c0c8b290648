// What a link calls each tree, as in "6" or "apple-359803".
import ./bout { Site }
import ./orchard { Puzzle }
import ./species { Species }

pub fn name_of(site: Site) -> Text {
  match site {
    :puzzle(puzzle) => "{Int(puzzle) + 1}"
    :wild(deal) => "{deal.species.name}-{deal.seed}"
  }
}

// This includes the wild trees that the orchard never picks.
spec fn is_puzzle_or_wild(site: Site) -> Bool {
  if site is :wild(deal) { orchard.is_wild(deal) }
}

pub fn site_named(name: Str) -> Site? {
  // A link that's made up leads nowhere else, such as to a wild tree that's won at once.
  claim if result is some(site) { is_puzzle_or_wild(site) and name_of(site) == name }

  site: Site = match name.cut('-') {
    (number, none) => :puzzle(try Puzzle.all.get((try number.bytes.parse_digits(10)) - 1))
    (kind, some(number)) =>
      :wild(try orchard.wild_deal_at(try Species.from_name(kind), try u32.of(try number.to_int())))
  }

  if name_of(site) == name { site } else { none }
}

// A link leads to the very tree that it was copied from.
pub proof fn leads_back(site: Site) {
  require is_puzzle_or_wild(site)
  claim if site_named(name_of(site)) returns found { found == some(site) }
}
