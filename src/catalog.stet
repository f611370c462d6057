// The molecules that can be asked for by name.
import ./spaces { single_spaced }

pub table Known     | title: Str          | smiles: Str {
  acetaldehyde      | "acetaldehyde"      | "CC=O"
  acetic_acid       | "acetic acid"       | "CC(=O)O"
  acetone           | "acetone"           | "CC(=O)C"
  ammonia           | "ammonia"           | "N"
  aspirin           | "aspirin"           | "CC(=O)OC1=CC=CC=C1C(=O)O"
  benzene           | "benzene"           | "C1=CC=CC=C1"
  butane            | "butane"            | "CCCC"
  carbon_dioxide    | "carbon dioxide"    | "O=C=O"
  // The oxygen ball has no hole for a third stick.
  carbon_monoxide   | "carbon monoxide"   | "[C]=O"
  chlorine          | "chlorine"          | "ClCl"
  dimethyl_ether    | "dimethyl ether"    | "COC"
  ethane            | "ethane"            | "CC"
  ethanol           | "ethanol"           | "CCO"
  ethene            | "ethene"            | "C=C"
  ethyl_acetate     | "ethyl acetate"     | "CCOC(=O)C"
  ethyne            | "ethyne"            | "C#C"
  fructose          | "fructose"          | "OCC1(O)OC(CO)C(O)C1O"
  glucose           | "glucose"           | "OCC1OC(O)C(O)C(O)C1O"
  glycine           | "glycine"           | "NCC(=O)O"
  hydrogen          | "hydrogen"          | "[H][H]"
  hydrogen_chloride | "hydrogen chloride" | "Cl"
  hydrogen_peroxide | "hydrogen peroxide" | "OO"
  isobutane         | "isobutane"         | "CC(C)C"
  methane           | "methane"           | "C"
  methanol          | "methanol"          | "CO"
  nitrogen          | "nitrogen"          | "N#N"
  octane            | "octane"            | "CCCCCCCC"
  oxygen            | "oxygen"            | "O=O"
  propane           | "propane"           | "CCC"
  salicylic_acid    | "salicylic acid"    | "OC1=CC=CC=C1C(=O)O"
  sucrose           | "sucrose"           | "OCC1OC(OC2(CO)OC(CO)C(O)C2O)C(O)C(O)C1O"
  urea              | "urea"              | "NC(=O)N"
  water             | "water"             | "O"
}

pub fn find(name: Str) -> Known? {
  title = single_spaced(name.lower_ascii())
  Known.all.first_where(known => known.title == title)
}
