import ./cliff { start }
import ./levels { level, level_count }

fn parse(rows: [Str]) -> Diagram { Diagram.parse(rows.join("\n")) }

test "lines can be long, and can bend" {
  diagram = Diagram.parse(`
        d
       /|\
      / c |
     /  | |
    b   |/
        a
    `)

  expect diagram.cliff == Cliff { helpers: [[], [], [0], [0, 1, 2]] }
}

test "a sketch with a slip in it is rejected" {
  expect parse(["b", "|", " a"]) fails :loose_line
  expect parse(["a", "|", "b"]) fails :bad_letters
  expect parse([each("", "a a", "a c")]) fails :bad_letters
  expect parse(["ab"]) fails :crowded_ledge
}

test "a line that misses its ledge is rejected, since it would be drawn but name no helper" {
  expect parse(["  c", ` /  \`, "a    b"]) fails :loose_line
  expect parse(["b", "", "|", "a"]) fails :loose_line
  expect parse(["c   d", ` \ /`, "  /", ` / \`, "a   b"]) fails :loose_line
  expect parse(["b - a"]) fails :loose_line
}

test "the last ledge has to be in the first row, where the peach is drawn" {
  expect parse(["b", "|", "a", each("c", "    c")]) fails :bad_letters
}

test "two ledges can't share a column, where one would hide the other's double" {
  expect parse([each("a b", "b a")]) fails :crowded_ledge
  apart = parse(["a  b"])
  expect apart.draw(apart.cliff.after(start, 0)).ends_with("@a@_b_")
}

test "a helper that two lines lead to is listed once" {
  expect parse([" b", ` |\`, " | |", " |/", " a"]).cliff.helpers[1] == [0]
}

test "the picture shows the doubles, and the peach until it's picked" {
  diagram = parse(["b", "|", "a"])
  boosted = diagram.cliff.after(start, 0)
  expect diagram.draw(boosted) == "~~,~~\n (_)\n _b_\n  |\n @a@"
  expect diagram.draw(diagram.cliff.after(boosted, 1)) == "~~,~~\n\n @b@\n  |\n @a@"
}

test "on the tallest cliff, only a double on z picks the peach" {
  ladder = "zyxwvutsrqponmlkjihgfedcba".char_list().map(name => "{name}").join("\n|\n")
  ledge = each(0..26)
  expect Diagram.parse(ladder).cliff.after(start, ledge).has_peach == (letter(ledge) == 'z')
}

// Each way to drop, add or mistype one character, which may be the letter of a new ledge.
fn slips_in(sketch: Str) -> List<Text> {
  keys = ` /|\-Bé` + "\t\n{letter(Diagram.parse(sketch).cliff.top() + 1)}"
  var slips = List<Text>()
  for at in 0..sketch.size {
    slips.push("{sketch[..at]}{sketch[at + 1..]}")
    for key in keys.chars {
      for rest in [at, at + 1] { slips.push("{sketch[..at]}{key}{sketch[rest..]}") }
    }
  }

  slips
}

// Whether a stroke at `upper` runs on to the mark in the next row, `shift` columns along.
fn is_joined(rows: [Text], upper: Spot, shift: Int) -> Bool {
  stroke = `/|\`[shift + 1]
  above = mark_at(rows, upper)
  below = mark_at(rows, upper.below(shift))
  (above == stroke and below != ' ') or (below == stroke and above is '|' | 'a'..='z')
}

test "after any slip, a sketch is rejected or all its lines still run from ledge to ledge" {
  for sketch in slips_in(level(each(1..=level_count)).sketch) {
    diagram = Diagram.parse(sketch) catch _ { continue }
    for row, text in diagram.rows {
      for column, mark in text.bytes {
        if mark is ' ' | 'a'..='z' { continue }
        expect [-1, 0, 1].any(shift => is_joined(diagram.rows, Spot { row, column }, shift))
        expect [-1, 0, 1].any(shift => {
          is_joined(diagram.rows, Spot { row: row - 1, column: column - shift }, shift)
        })
      }
    }
  }
}
