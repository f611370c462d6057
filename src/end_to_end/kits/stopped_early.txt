molecule 2-propanol: CC(O)C
molecule 1-propanol: CCCO
molecule diisopropyl ether: CC(C)OC(C)C
lesson Moving a group: 1-propanol -> 2-propanol
lesson Spot the difference: 2-propanol -> OC(C)C
lesson An ether: 2 2-propanol -> diisopropyl ether + water
