box: 4 H, 2 Cl, 4 O, 1 Zn, 6 sticks
holes: Zn 2
molecule Zinc chloride: Cl[Zn]Cl
lesson Zinc in acid: [Zn] + 2 hydrogen chloride -> zinc chloride + hydrogen
lesson Bubbles: 2 hydrogen peroxide -> 2 water + oxygen
