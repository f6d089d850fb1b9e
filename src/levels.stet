// The ten cliffs, roughly in order of difficulty.
import ./diagram { Diagram }
import ./puzzle { Budget }

pub data Level { title: Text, story: Text, budget: Budget, sketch: Text }

pub const level_count = 10

pub type LevelNumber = Int where 1 <= it <= level_count

pub fn level(number: LevelNumber) -> Level { levels[number - 1] }

pub fn diagram_of(number: LevelNumber) -> Diagram { diagrams[number - 1] }

// The sketches are read as the program is built, so a bad one can't end somebody's game.
const diagrams: List<Diagram> = levels.map(drawn => Diagram.parse(drawn.sketch))

const levels: [Level; level_count] = [
  Level {
    title: "Flower-Fruit Mountain",
    story: "Two doubles boost a third. Don't call them back too soon: he has to get down!",
    budget: :tight,
    sketch: `
        c
       / \
      a   b
      `,
  },
  Level {
    title: "The Water Curtain",
    story: "Three ledges, two hairs. Luckily, a double stays put when his helper leaves.",
    budget: :tight,
    sketch: `
          c
         /
        b
       /
      a
      `,
  },
  Level {
    title: "The Dragon King's Steps",
    story: "You have one hair more than you need. A true king would leave it unplucked.",
    budget: :roomy,
    sketch: `
          f
         / \
        d   e
       / \ / \
      a   b   c
      `,
  },
  Level {
    title: "The Heavenly Stables",
    story: "As in any stable, the one at the bottom does most of the work.",
    budget: :tight,
    sketch: `
        f
        |
        e
       / \
      d   |
      |   |
      c   |
      |   |
      b   |
       \ /
        a
      `,
  },
  Level {
    title: "The Gold-Banded Staff",
    story: "\"Grow!\" you shouted, and it grew. One notch more, and three hairs wouldn't do.",
    budget: :tight,
    sketch: `
      g
      |
      f
      |
      e
      |
      d
      |
      c
      |
      b
      |
      a
      `,
  },
  Level {
    title: "The Buddha's Palm",
    story: "Three pillars at the end of the world. They look oddly like fingers.",
    budget: :roomy,
    sketch: `
          j
         /|\
        / | \
       /  |  \
      g   h   i
      |   |   |
      d   e   f
      |   |   |
      a   b   c
      `,
  },
  Level {
    title: "Laozi's Furnace",
    story: "It's a quick scramble with four hairs. With three, you'll come out smoked.",
    budget: :roomy,
    sketch: `
          f
         / \
        d   e
       / \ /
      b   c
      |
      a
      `,
  },
  Level {
    title: "The Flaming Mountain",
    story: "Your spare hair was singed off on the way here. Think before you climb.",
    budget: :tight,
    sketch: `
            h
           / \
          f   g
         / \ /
        d   e
       / \   \
      a   b   c
      `,
  },
  Level {
    title: "The Cave of Silken Webs",
    story: "Tug one thread, and the whole web moves. Which side do you climb first?",
    budget: :roomy,
    sketch: `
          j
         / \
        h   i
         \ / \
          f   g
         /   / \
        c   d   e
       /         \
      a           b
      `,
  },
  Level {
    title: "The Queen Mother's Orchard",
    story: "This peach took nine thousand years to ripen. It can wait while you plan.",
    budget: :roomy,
    sketch: `
          m
           \
            l
           / \
          j   k
         /   / \
        g   h   i
       / \ /   / \
      c   d   e   f
          |    \
          a     b
      `,
  },
]
