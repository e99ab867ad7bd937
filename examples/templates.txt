# Oxygen counts are on a water-free basis. Sites fill from the top down, and each takes its ions
# from left to right. A ratio is 100 times the atoms on its left, over those on its right.

# The tetrahedral site takes no Al. Otherwise an Al spinel would fit an olivine too.
mineral olivine
  oxygens 4
  site T 1: Si P
  site M 2: Mg Fe2+ Mn Ni Ca Fe3+ Cr Ti Al
  ratio Fo: Mg / Mg Fe2+

# The tetrahedral site is split to limit its Al. Otherwise every garnet would fit a pyroxene too.
mineral pyroxene
  oxygens 6
  site T1 1.7: Si
  site T2 0.3: Si Al Fe3+
  site M1 1: Al Fe3+ Ti Cr V Mg Fe2+ Mn
  site M2 1: Mg Fe2+ Mn Li Ca Na
  ratio Wo: Ca / Ca Mg Fe
  ratio En: Mg / Ca Mg Fe
  ratio Fs: Fe / Ca Mg Fe

mineral garnet
  oxygens 12
  site Z 3: Si Al
  site Y 2: Al Ti Cr V Fe3+
  site X 3: Ca Mn Mg Fe2+ Na
  ratio Alm: Fe2+ / Fe2+ Mg Mn2+ Ca
  ratio Prp: Mg / Fe2+ Mg Mn2+ Ca
  ratio Sps: Mn2+ / Fe2+ Mg Mn2+ Ca

mineral feldspar
  oxygens 8
  site T 4: Si Al Fe3+
  site A 1: K Na Ca Ba Sr
  ratio An: Ca / Ca Na K
  ratio Ab: Na / Ca Na K
  ratio Or: K / Ca Na K

mineral spinel
  oxygens 4
  site B 2: Al Cr V Ti Fe3+ Fe2+
  site A 1: Mg Zn Ni Mn Fe2+

mineral ilmenite
  oxygens 3
  site B 1: Ti Fe3+
  site A 1: Fe2+ Mg Mn Fe3+

mineral epidote
  oxygens 12.5
  site T 3: Si Al
  site M 3: Al Fe3+ Cr Mn3+
  site A 2: Ca Sr Mn2+ Fe2+

# Its Al is limited for the same reason as pyroxene's.
mineral amphibole
  oxygens 23
  site T1 6: Si
  site T2 2: Si Al
  site C 5: Al Ti Cr Fe3+ Mg Fe2+ Mn
  site B 2: Mg Fe2+ Mn Ca Na
  optional A 1: Na K Ca
  ratio XMg: Mg / Mg Fe2+

# The same sites, with Fe3+ estimated on 13 cations. That doesn't suit an Fe-Mg amphibole.
mineral Ca-Na amphibole
  oxygens 23
  cations 13 without Ca Na K
  site T1 6: Si
  site T2 2: Si Al
  site C 5: Al Ti Cr Fe3+ Mg Fe2+ Mn
  site B 2: Mg Fe2+ Mn Ca Na
  optional A 1: Na K Ca
  ratio XMg: Mg / Mg Fe2+

mineral biotite
  oxygens 11
  site T 4: Si Al Fe3+
  site M 2.7: Al Ti Cr Fe3+ Mg Fe2+ Mn
  optional M' 0.3: Mg Fe2+ Mn
  site I 0.85: K Na Ba Ca
  optional I' 0.15: K Na Ba Ca
  ratio XMg: Mg / Mg Fe2+

# It takes no Ti. Otherwise rutile would fit it too.
mineral quartz
  oxygens 2
  site T 1: Si Al
