# The starter kit
box: 6 C, 12 H, 6 O, 4 Cl, 1 Mg, 24 sticks

lesson Sour milk: glucose -> 2 Lactic  Acid
lesson Fizzing metal: magnesium + 2 hydrogen chloride -> magnesium chloride + hydrogen

molecule lactic acid: CC(O)C(=O)O
molecule magnesium: [Mg]
molecule magnesium chloride: Cl[Mg]Cl
