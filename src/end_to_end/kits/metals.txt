lesson Smelting: copper oxide + charcoal -> copper + carbon monoxide
lesson Iron and sulfur: [Fe] + [S] -> iron sulfide
molecule copper oxide: [Cu]=O
molecule charcoal: [C]
molecule copper: [Cu]
molecule carbon monoxide: [C]#[O]
molecule iron sulfide: [Fe]=S
holes: O 3, Cu 2, Fe 2, S 2
