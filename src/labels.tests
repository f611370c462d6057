test "balls are numbered within their element, in the order written" {
  expect of_balls([:carbon, :chlorine, :carbon, :calcium, :chlorine]).join(" ")
    == "C1 Cl1 C2 Ca1 Cl2"
  expect of_balls(List.filled(11, Element.hydrogen))[9..] == ["H10", "H11"]
}
