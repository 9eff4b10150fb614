import ./fixtures { kettles }

test "a cost that's opened and saved again is the same" {
  for _, cost in kettles().costs { expect Draft.of(cost).cost() == cost }
}
