// The two children, and the shoes that they own.

pub type Child = first | second

pub fn Child.other(self) -> Child {
  claim result != self

  if self == :first { :second } else { :first }
}

pub type Weight = Int where 1 <= it <= 4

pub table Kind | weight: Weight | label: Str  | plural: Str {
  flip_flop    | 1              | "flip-flop" | "flip-flops"
  clog         | 2              | "clog"      | "clogs"
  sneaker      | 2              | "sneaker"   | "sneakers"
  welly        | 3              | "welly"     | "wellies"
  skate        | 4              | "skate"     | "skates"
}

// A shoe that has no fork is on the ground, where its owner can throw it.
pub data Shoe { owner: Child, kind: Kind, fork: Size? = none }

pub fn Shoe.is_down(self) -> Bool { @fork is none }

pub fn Shoe.matches(self, other: Shoe) -> Bool { @owner == other.owner and @kind == other.kind }

// Whether two of this child's shoes that match are both on the ground.
pub fn has_pair(shoes: [Shoe], child: Child) -> Bool {
  claim result == any later in 0..shoes.size {
    any earlier in 0..later {
      shoes[earlier].owner == child
        and shoes[earlier].fork is none
        and shoes[earlier] == shoes[later]
    }
  }

  for later, shoe in shoes {
    if shoe.owner != child or not shoe.is_down() { continue }
    for earlier in 0..later {
      if shoes[earlier] == shoe { return true }
    }
  }

  false
}

pub fn has_ammunition(shoes: [Shoe], child: Child) -> Bool {
  claim result == any shoe in shoes { shoe.owner == child and shoe.fork is none }

  shoes.any(shoe => shoe.owner == child and shoe.is_down())
}
