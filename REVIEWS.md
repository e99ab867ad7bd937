# Reviews

## 2027-01-09, after `--measured-iron`
One small bug, in reading the analyses, and none in the calculation. The cases below use the example weights and templates, with `--table`.

### What I tried
- 9,000 random samples on 600 random template files, against an exact model of my own, with and without `--measured-iron` and `--mineral`. They included ties, optional sites and `cations` lines. Every ranking, flag, formula, ratio and total agreed.
- 16 realistic analyses with both irons, with and without `--measured-iron`.
- Odd files: three separators, decimal commas, byte-order marks, CRs, quotes, a repeated header, mistyped headings, the largest counts, and the table piped back in. Also wrong options and a full disk.
- Size: 5,000 samples of 25 oxides to 15 places take under 5 s, and 20 of them against 6,050 templates take 6 s.

### Bug: a first column of numbers is lost if one is negative or has an exponent
The names are left out, and Na2O is mistyped with a zero:

    Na20,SiO2,Al2O3,CaO
    5.5,55.6,28.1,10.3
    -0.01,43.2,36.6,20.1

- **Right answer:** exit 1, with `"Na20" seems to hold weights`, as it gives with `0.01` in place of `-0.01`. NOTES.md says that a first column that "holds only numbers" is refused, and that a negative number or one with an exponent stops the run. Its exception, like README.md's, is for a word such as `tr`.
- **What it did:** it exits with 0, names the samples `5.5` and `-0.01`, and drops the sodium. The first, a plagioclase, comes out as a flagged `amphibole`, with no warning, since it totals 94. `1E-05` does the same.

It takes two slips in one file, so it will be rare. An earlier ticket said not to sharpen this guess for words, so the owner may prefer to widen that exception.

### For the owner to decide
These are documented or allowed, but could hurt a user. The worst is first.

1. **With `--measured-iron`, an amphibole's row can ignore the measured iron** (NOTES.md, question 2).

       sample,SiO2,TiO2,Al2O3,Fe2O3,FeO,MnO,MgO,CaO,Na2O,K2O
       kaersutite,39.9,5.5,14.0,7.5,4.0,0.1,12.5,11.0,2.5,1.6

   The row is `Ca-Na amphibole`, with FeO 9.879, Fe2O3 0.966 and XMg 69.28. The measured values are 4.000, 7.500 and 84.78, as `--mineral amphibole` shows. The only sign is `solved` in place of `iron as measured`. The ticket says that FeO and Fe2O3 come back as given, but rule 8 forbids that here. It's common: 4 of my 9 amphiboles got such a row, and without the option all 4 get the plain `amphibole`. A template that re-splits the iron can fit better than one that keeps it.
2. **A first column that holds a word is still lost.** With `tr` in place of `-0.01` above, the plagioclase is again an `amphibole`, with no warning.
3. **A mistyped subscript makes a new ion.** `sample,SiO2,Al2O3,CaO,NaO` with `x,55.6,28.1,10.3,5.5` is accepted, and its Na2+ fills the Na site. An is 56.56 in place of 50.86. `AlO3` likewise gives Al6+. The signs are the printed charge, and a larger misfit and flag.
4. **A measured formula carries the flag of a split that it doesn't use** (NOTES.md, question 1). `sample,SiO2,Al2O3,Fe2O3,FeO,MnO,CaO` with `e,37.0,22.5,14.0,0.6,0.1,23.2` says `FLAGGED: needs Fe2+ = -0.0305; iron as measured`, beside an Fe2+ of 0.0405. A student may take a good analysis for a bad one.
