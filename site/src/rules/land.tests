import ./helpers { at, names }

test "a map is read as it's drawn, with a7 at the top left" {
  land = Land("""
    A ~ ~ ~ ~ ~ ~
    ~ ~ ~ ~ ~ ~ n
    ~ ~ ~ ~ ~ ~ ~
    ~ ~ ~ ~ ~ ~ ~
    ~ ~ ~ ~ ~ ~ ~
    ~ ~ - ~ ~ ~ ~
    ~ . ~ ~ ~ ~ ~
    """)
  expect names(squares.filter(square => land.ground(square) != :sea)) == "a7 b1 c2 g6"
  expect ["a7", "g6", "c2", "b1"].map(name => land.ground(at(name)))
    == [:peaks, :hills, :plains, :marsh]
}
