// The symbols that a formula may use.

// The periodic table, a period to a line, and then D for deuterium.
const periodic_table = """
  H He
  Li Be B C N O F Ne
  Na Mg Al Si P S Cl Ar
  K Ca Sc Ti V Cr Mn Fe Co Ni Cu Zn Ga Ge As Se Br Kr
  Rb Sr Y Zr Nb Mo Tc Ru Rh Pd Ag Cd In Sn Sb Te I Xe
  Cs Ba La Ce Pr Nd Pm Sm Eu Gd Tb Dy Ho Er Tm Yb Lu Hf Ta W Re Os Ir Pt Au Hg Tl Pb Bi Po At Rn
  Fr Ra Ac Th Pa U Np Pu Am Cm Bk Cf Es Fm Md No Lr Rf Db Sg Bh Hs Mt Ds Rg Cn Nh Fl Mc Lv Ts Og
  D
  """

pub const symbols: Set<Text> = Set.of(periodic_table.words().map(symbol => "{symbol}"))

expect symbols.size == 118 + 1
