// The shapes of the trees. They're drawn by hand, so that each has limbs that overhang others.
import json { Json }
import ./tree { Fork }

pub type Species = apple | cherry | hawthorn | maple | oak
pub Species is Json

// A species' forks, from the lowest to the highest. A deal gives them their limits.
pub fn Species.forks(self) -> List<Fork> {
  match self {
    :apple => apple
    :cherry => cherry
    :hawthorn => hawthorn
    :maple => maple
    :oak => oak
  }
}

fn limb(lane: Int, height: Size) -> Fork { Fork { lane, height, parent: none, limit: 0 } }

fn twig(lane: Int, height: Size, parent: u8) -> Fork {
  Fork { lane, height, parent: Int(parent) - Int('A'), limit: 0 }
}

const apple: List<Fork> = [
  limb(-1, 225),       // A
  limb(1, 245),        // B
  twig(-2, 295, 'A'),  // C
  twig(2, 320, 'B'),   // D
  limb(0, 355),        // E
  twig(-1, 440, 'E'),  // F
  twig(1, 460, 'E'),   // G
  twig(-2, 535, 'F'),  // H
  twig(0, 585, 'G'),   // I
]

const cherry: List<Fork> = [
  limb(-1, 215),       // A
  limb(1, 235),        // B
  twig(-2, 270, 'A'),  // C
  twig(2, 290, 'B'),   // D
  limb(0, 345),        // E
  twig(-3, 355, 'C'),  // F
  twig(3, 380, 'D'),   // G
  twig(-1, 430, 'E'),  // H
  twig(1, 450, 'E'),   // I
  twig(-2, 520, 'H'),  // J
  twig(2, 540, 'I'),   // K
  twig(0, 590, 'H'),   // L
]

const hawthorn: List<Fork> = [
  limb(1, 210),        // A
  limb(-1, 245),       // B
  twig(2, 250, 'A'),   // C
  twig(3, 305, 'C'),   // D
  twig(-2, 325, 'B'),  // E
  limb(0, 335),        // F
  twig(1, 390, 'F'),   // G
  twig(2, 435, 'G'),   // H
  twig(-1, 455, 'F'),  // I
  twig(3, 520, 'H'),   // J
  twig(0, 545, 'I'),   // K
  twig(1, 605, 'K'),   // L
]

const maple: List<Fork> = [
  limb(-1, 210),       // A
  limb(1, 225),        // B
  twig(-2, 260, 'A'),  // C
  twig(2, 275, 'B'),   // D
  twig(-3, 335, 'C'),  // E
  limb(-1, 360),       // F
  limb(1, 380),        // G
  twig(2, 425, 'G'),   // H
  twig(-2, 440, 'F'),  // I
  twig(0, 455, 'G'),   // J
  twig(3, 515, 'H'),   // K
  twig(-1, 565, 'J'),  // L
  twig(1, 595, 'J'),   // M
]

const oak: List<Fork> = [
  limb(-1, 210),       // A
  limb(1, 225),        // B
  twig(-2, 245, 'A'),  // C
  twig(2, 260, 'B'),   // D
  twig(3, 325, 'D'),   // E
  limb(-1, 355),       // F
  limb(1, 375),        // G
  twig(-2, 395, 'F'),  // H
  twig(2, 430, 'G'),   // I
  twig(-3, 445, 'H'),  // J
  limb(0, 455),        // K
  twig(3, 520, 'I'),   // L
  twig(-1, 555, 'K'),  // M
  twig(1, 590, 'K'),   // N
  twig(-2, 605, 'M'),  // O
]
