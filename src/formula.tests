import ./catalog { Known }
import ./side

test "each name has its textbook formula" {
  expect Known.all.map(known => of_balls(side.parse(known.title).model.balls)).join(" ")
    == "C2H4O C2H4O2 C3H6O H3N C9H8O4 C6H6 C4H10 CO2 CO Cl2 C2H6O C2H6 C2H6O C2H4 C4H8O2 C2H2 "
      + "C6H12O6 C6H12O6 C2H5NO2 H2 HCl H2O2 C4H10 CH4 CH4O N2 C8H18 O2 C3H8 C7H6O3 C12H22O11 "
      + "CH4N2O H2O"
}
