"""What each molecule in the scripts really looks like, written without the program's help.

A structure is a condensed formula, with every hydrogen stated. Two atoms with the same mark, * or
^, are joined to close a ring. A molecule is a dict from each ball to a Counter of its neighbors,
where a ball is a label such as C1.
"""

import re
from collections import Counter

HOLES = {"H": 1, "F": 1, "Cl": 1, "Br": 1, "I": 1, "Na": 1, "K": 1,
         "O": 2, "Mg": 2, "Ca": 2, "C": 4, "N": 4, "P": 5, "S": 6}

NAMED = {
    "acetaldehyde": "CH3-CH=O",
    "acetic acid": "CH3-C(=O)-OH",
    "acetone": "CH3-C(=O)-CH3",
    "ammonia": "NH3",
    "aspirin": "C*(C(=O)-OH)=CH-CH=CH-CH=C*-O-C(=O)-CH3",
    "benzene": "CH*=CH-CH=CH-CH=CH*",
    "butane": "CH3-CH2-CH2-CH3",
    "carbon dioxide": "O=C=O",
    "carbon monoxide": "C=O",
    "chlorine": "Cl-Cl",
    "dimethyl ether": "CH3-O-CH3",
    "ethane": "CH3-CH3",
    "ethanol": "CH3-CH2-OH",
    "ethene": "CH2=CH2",
    "ethyl acetate": "CH3-C(=O)-O-CH2-CH3",
    "ethyne": "CH#CH",
    "fructose": "CH2(OH)-C*(OH)-CH(OH)-CH(OH)-CH(O*)-CH2-OH",
    "glucose": "CH*(OH)-CH(OH)-CH(OH)-CH(OH)-CH(O*)-CH2-OH",
    "glycine": "NH2-CH2-C(=O)-OH",
    "hydrogen": "H-H",
    "hydrogen chloride": "H-Cl",
    "hydrogen peroxide": "OH-OH",
    "isobutane": "CH3-CH(CH3)-CH3",
    "methane": "CH4",
    "methanol": "CH3-OH",
    "nitrogen": "N#N",
    "octane": "CH3" + "-CH2" * 6 + "-CH3",
    "oxygen": "O=O",
    "propane": "CH3-CH2-CH3",
    "salicylic acid": "C*(C(=O)-OH)=CH-CH=CH-CH=C*-OH",
    "sucrose": "CH2(OH)-CH(O*)-CH(OH)-CH(OH)-CH(OH)-CH*-O-"
               "C^(CH2-OH)-CH(OH)-CH(OH)-CH(O^)-CH2-OH",
    "urea": "NH2-C(=O)-NH2",
    "water": "H-O-H",
}

FAT_TAIL = "C" * 17
FAT = f"{FAT_TAIL}C(=O)OCC(OC(=O){FAT_TAIL})COC(=O){FAT_TAIL}"
_STEARATE = "O-C(=O)" + "-CH2" * 16 + "-CH3"

SMILES = {
    "[C]": "C",
    "[H]": "H",
    "[N]": "N",
    "[O]": "O",
    "[Cl]": "Cl",
    "[Al]": "Al",
    "[Fe]": "Fe",
    "C#O": "CH#O",
    "[C]#[O]": "C#O",
    "[AlH3]": "AlH3",
    "[AlH2]1[H][AlH2][H]1": "AlH2*-H-AlH2-H*",
    "O=[Al]O[Al]=O": "O=Al-O-Al=O",
    "O=[Fe]O[Fe]=O": "O=Fe-O-Fe=O",
    "[C][C]": "C-C",
    "[Na]": "Na",
    "[Na]O": "Na-OH",
    "[Na]Cl": "Na-Cl",
    "[Mg]": "Mg",
    "[Mg]=O": "Mg=O",
    "[K]I": "K-I",
    "[K]Br": "K-Br",
    "[Ca]=O": "Ca=O",
    "O[Ca]O": "OH-Ca-OH",
    "CBr": "CH3-Br",
    "CI": "CH3-I",
    "C[Mg]Br": "CH3-Mg-Br",
    "FF": "F-F",
    "FP(F)F": "F-P(F)-F",
    "FP(F)(F)(F)F": "F-P(F)(F)(F)-F",
    "O=S(=O)=O": "O=S(=O)=O",
    "OS(=O)(=O)O": "OH-S(=O)(=O)-OH",
    "CCl": "CH3-Cl",
    "CC(C)CC(C)(C)C": "CH3-CH(CH3)-CH2-C(CH3)(CH3)-CH3",
    "CC(=O)OC(C)=O": "CH3-C(=O)-O-C(=O)-CH3",
    "NCC(=O)NCC(=O)NCC(=O)NCC(=O)O": "H" + "-NH-CH2-C(=O)" * 4 + "-OH",
    "OCC(O)CO": "CH2(OH)-CH(OH)-CH2-OH",
    FAT: f"CH2({_STEARATE})-CH({_STEARATE})-CH2-{_STEARATE}",
    f"{FAT_TAIL}C(=O)O": f"H-{_STEARATE}",
    "C" * 2000: "CH3" + "-CH2" * 1998 + "-CH3",
}


def element(ball):
    return ball.rstrip("0123456789")


def molecule(name):
    bonds, branches, rings, last, order = {}, [], {}, None, 1

    def join(a, b, sticks):
        bonds[a][b] = bonds[b][a] = sticks

    def add(symbol, to, sticks):
        ball = f"{symbol}{len(bonds)}"
        bonds[ball] = Counter()
        if to:
            join(to, ball, sticks)
        return ball

    for token in re.findall(r"[A-Z][a-z]?(?:H\d?)?|.", NAMED.get(name) or SMILES[name]):
        if token in "-=#":
            order = "-=#".index(token) + 1
        elif token == "(":
            branches.append(last)
        elif token == ")":
            last = branches.pop()
        elif token in rings:
            join(rings.pop(token), last, 1)
        elif token in "*^":
            rings[token] = last
        else:
            symbol, has_hydrogen, count = re.fullmatch(r"([A-Z][a-z]?)(H?)(\d?)", token).groups()
            last, order = add(symbol, last, order), 1
            for _ in range(int(count or 1) if has_hydrogen else 0):
                add("H", last, 1)

    assert not branches and not rings, name
    return bonds


def are_alike(ours, theirs):
    """Whether two molecules differ only in their labels. `ours` has to be in one piece."""
    def look(bonds, ball):
        return element(ball), sorted((element(far), n) for far, n in bonds[ball].items())

    # Each ball comes after a neighbor. Hydrogens come last, since their order makes no difference.
    order = [next(iter(ours))]
    for ball in order:
        order += [far for far in ours[ball] if far not in order]
    order[1:] = sorted(order[1:], key=lambda ball: element(ball) == "H")

    paired, taken = {}, set()

    def choices(ball):
        earlier = [(paired[far], n) for far, n in ours[ball].items() if far in paired]
        return [other for other in (theirs[earlier[0][0]] if earlier else theirs)
                if other not in taken and look(theirs, other) == look(ours, ball)
                and all(theirs[other][far] == n for far, n in earlier)]

    untried = [choices(order[0])]
    while untried:
        ball = order[len(untried) - 1]
        taken.discard(paired.pop(ball, None))
        if not untried[-1]:
            untried.pop()
            continue
        paired[ball] = untried[-1].pop()
        taken.add(paired[ball])
        if len(paired) == len(ours):
            return len(ours) == len(theirs)
        untried.append(choices(order[len(untried)]))

    return False
