const joiners = Joiners { pair: "+", middle: ";", last: "&" }
const names: List<Text> = ["A", "B", "C", "D"]

test "a whole list ends with the joiner for a pair, or the one for a last name" {
  expect List.filled_by(4, n => joiners.join(names[..n + 1], is_whole: true))
    == ["A", "A+B", "A;B&C", "A;B;C&D"]
}

test "a list that leaves someone out has only the middle joiner" {
  expect List.filled_by(4, n => joiners.join(names[..n + 1], is_whole: false))
    == ["A", "A;B", "A;B;C", "A;B;C;D"]
}

test "a name that's empty or has a joiner in it is still one name" {
  expect joiners.join(["", "B;C"], is_whole: true) == "+B;C"
}
