import ./cliff { start }

fn parse(rows: [Str]) -> Diagram { Diagram.parse(rows.join("\n")) }

test "lines can be long, and can bend" {
  diagram = Diagram.parse(`
        d
       /|\
      / c |
     /  | |
    b   |/
        a
    `)

  expect diagram.cliff == Cliff { helpers: [[], [], [0], [0, 1, 2]] }
}

test "a sketch with a slip in it is rejected" {
  expect parse(["b", "|", " a"]) fails :loose_line
  expect parse(["a", "|", "b"]) fails :bad_letters
  expect parse([each("", "a a", "a c")]) fails :bad_letters
  expect parse(["ab"]) fails :crowded_ledge
}

test "a line that misses its ledge is rejected, since it would be drawn but name no helper" {
  expect parse(["  c", ` /  \`, "a    b"]) fails :loose_line
  expect parse(["b", "", "|", "a"]) fails :loose_line
  expect parse(["c   d", ` \ /`, "  /", ` / \`, "a   b"]) fails :loose_line
  expect parse(["b - a"]) fails :loose_line
}

test "two ledges can't share a column, where one would hide the other's double" {
  expect parse([each("a b", "b a")]) fails :crowded_ledge
  apart = parse(["a  b"])
  expect apart.draw(apart.cliff.after(start, 0)).ends_with("@a@_b_")
}

test "a helper that two lines lead to is listed once" {
  expect parse([" b", ` |\`, " | |", " |/", " a"]).cliff.helpers[1] == [0]
}

test "the picture shows the doubles, and the peach until it's picked" {
  diagram = parse(["b", "|", "a"])
  boosted = diagram.cliff.after(start, 0)
  expect diagram.draw(boosted) == "~~,~~\n (_)\n _b_\n  |\n @a@"
  expect diagram.draw(diagram.cliff.after(boosted, 1)) == "~~,~~\n\n @b@\n  |\n @a@"
}
