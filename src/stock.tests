import ./plain

fn need_of(start: Str, target: Str) -> Stock {
  needed(plain.model_with_holes(start, 6), plain.model_with_holes(target, 6))
}

test "a lesson needs the sticks of whichever side has more" {
  (start, target) = each(("2 [Na] + chlorine", "2 [Na]Cl"), ("2 [Na]Cl", "2 [Na] + chlorine"))
  expect need_of(start, target).listing() == "2 Cl, 2 Na, 2 sticks"
}

test "elements are listed as C, H and then by symbol, and the sticks always are" {
  balls = Element.all.reversed().map(element => "[{element.symbol}]").join(" + ")
  expect need_of(balls, balls).listing().replace("1 ", "")
    == "C, H, Al, Br, Ca, Cl, Cu, F, Fe, I, K, Mg, N, Na, O, P, S, Si, Zn, 0 sticks"
  expect need_of("hydrogen", "hydrogen").listing() == "2 H, 1 sticks"
}

test "the smallest box has the most of each part that any lesson needs" {
  needs = ["methane", "3 oxygen", "[Fe] + water"].map(text => need_of(text, text))
  expect smallest_box(needs).listing() == "1 C, 4 H, 1 Fe, 6 O, 6 sticks"
}

test "each shortage is listed, and having just enough isn't one" {
  need = need_of("methanol", "methanol")
  expect shortages(need, need).is_empty()
  expect shortages(need, need_of("water", "water")) == [
    "needs 1 C and the box has 0",
    "needs 4 H and the box has 2",
    "needs 5 sticks and the box has 2",
  ]
}
