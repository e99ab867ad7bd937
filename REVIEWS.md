# Reviews

## 2027-01-09, after `--measured-iron`
One small bug, in reading the analyses, and none in the calculation. The cases below use the example weights and templates, with `--table`.

### What I tried
- 9,000 random samples on 600 random template files, against an exact model of my own, with and without `--measured-iron` and `--mineral`. They included ties, optional sites and `cations` lines. Every ranking, flag, formula, ratio and total agreed.
- 16 realistic analyses with both irons, with and without `--measured-iron`.
- Odd files: three separators, decimal commas, byte-order marks, CRs, quotes, a repeated header, mistyped headings, the largest counts, and the table piped back in. Also wrong options and a full disk.
- Size: 5,000 samples of 25 oxides to 15 places take under 5 s, and 20 of them against 6,050 templates take 6 s.

### Bug: a first column of numbers is lost if one is negative or has an exponent
The names are left out, and Na2O is mistyped with a zero:

    Na20,SiO2,Al2O3,CaO
    5.5,55.6,28.1,10.3
    -0.01,43.2,36.6,20.1

- **Right answer:** exit 1, with `"Na20" seems to hold weights`, as it gives with `0.01` in place of `-0.01`. NOTES.md says that a first column that "holds only numbers" is refused, and that a negative number or one with an exponent stops the run. Its exception, like README.md's, is for a word such as `tr`.
- **What it did:** it exits with 0, names the samples `5.5` and `-0.01`, and drops the sodium. The first, a plagioclase, comes out as a flagged `amphibole`, with no warning, since it totals 94. `1E-05` does the same.

It takes two slips in one file, so it will be rare. An earlier ticket said not to sharpen this guess for words, so the owner may prefer to widen that exception.

### For the owner to decide
These are documented or allowed, but could hurt a user. The worst is first.

1. **With `--measured-iron`, an amphibole's row can ignore the measured iron** (NOTES.md, question 2).

       sample,SiO2,TiO2,Al2O3,Fe2O3,FeO,MnO,MgO,CaO,Na2O,K2O
       kaersutite,39.9,5.5,14.0,7.5,4.0,0.1,12.5,11.0,2.5,1.6

   The row is `Ca-Na amphibole`, with FeO 9.879, Fe2O3 0.966 and XMg 69.28. The measured values are 4.000, 7.500 and 84.78, as `--mineral amphibole` shows. The only sign is `solved` in place of `iron as measured`. The ticket says that FeO and Fe2O3 come back as given, but rule 8 forbids that here. It's common: 4 of my 9 amphiboles got such a row, and without the option all 4 get the plain `amphibole`. A template that re-splits the iron can fit better than one that keeps it.
2. **A first column that holds a word is still lost.** With `tr` in place of `-0.01` above, the plagioclase is again an `amphibole`, with no warning.
3. **A mistyped subscript makes a new ion.** `sample,SiO2,Al2O3,CaO,NaO` with `x,55.6,28.1,10.3,5.5` is accepted, and its Na2+ fills the Na site. An is 56.56 in place of 50.86. `AlO3` likewise gives Al6+. The signs are the printed charge, and a larger misfit and flag.
4. **A measured formula carries the flag of a split that it doesn't use** (NOTES.md, question 1). `sample,SiO2,Al2O3,Fe2O3,FeO,MnO,CaO` with `e,37.0,22.5,14.0,0.6,0.1,23.2` says `FLAGGED: needs Fe2+ = -0.0305; iron as measured`, beside an Fe2+ of 0.0405. A student may take a good analysis for a bad one.

## 2027-01-09, second review
One bug, in what the example templates call a spinel, and none in the calculation. I looked where the review above didn't, and its findings still stand. The cases below use the example weights and templates, with `--table`, unless they say otherwise.

### What I tried
- Known answers: 44 ideal minerals, and 6,000 analyses made from formulas of the example minerals, with 0.5% of noise, with and without traces of other oxides.
- The report's working, against its own `--exact` figures, for 11,000 fits with and without `--measured-iron`. The sites, formula lines, left-overs, charges and iron steps all add up. The 22 given cases pass too.
- 11,500 tables with awkward names and headings, in each separator. None was misread. 14 were wrongly refused, but each had just one column of weights, and another separator in its first heading, as in `Probe, Korn, Punkt;SiO2`.
- Odd weights and template files, other encodings, links, pipes, a file given twice over, and output appended to the input.
- Each example file, cut short at every byte. None panicked. A cut that leaves a valid file, such as one inside the last number, can't be told from a whole one.
- Size: 65,536 samples take 8 s and 1 GB. With 95 oxides to 15 places, the full `--exact` report of 20 samples takes 4 s.

### Bug: an ordinary spinel is called an olivine
This is a typical spinel from a mantle rock:

    sample,SiO2,Al2O3,Cr2O3,FeOT,MgO
    spinel,0.08,55.1,12.3,11.6,20.2

- **Right answer:** `spinel`, which is among the examples. The sample is (Mg,Fe)(Al,Cr)2O4, with 0.002 Si per formula, and an olivine has 1. SPEC.md's students use the ranking to work out what mineral they hold.
- **What it did:** the row says `olivine`, rank 1, misfit 0.00, `solved` and Fo 78.69, with no tie, flag, warning or left-over atom. Its formula starts `T(Si4+ 0.0021, Al3+ 0.9979)`. `spinel` is second, at 0.14. Pure MgAl2O4 (`sample,Al2O3,MgO` with `spinel,71.67,28.33`) is also an `olivine` with no tie, at Fo 100.

It isn't rare. All 400 of my spinels with over 1 Al per formula got an `olivine` row. The 200 that had traces showed no tie, and the rest tied with `spinel`. Chromites were named rightly. Olivine and spinel come from the same rocks, so these rows would pass among a student's real Fo values.

The ranking follows its rules, and README.md does say that the examples are simplified and that a loose template fits many things. I count it as a bug since it's the commonest kind of spinel, and the row looks like a perfect fit.

### For the owner to decide
These are allowed, but could hurt a user. The worst is first.

1. **A hornblende with little or no K2O can be called a pyroxene.** Leave the K2O out of the example `black needle`, and its row is `pyroxene`, 0.00, `solved`, with Fe2O3 4.865 in place of 0.000. That row does show a tie with the amphiboles, but not all do. Of 200 hornblendes with no K2O, 83 got a `pyroxene` row, and 43 of those had no tie. With traces of K2O and other oxides, 7 of 200 did.
2. **Ditto marks in the names lose a sample.** This is valid CSV for two samples, though a student who typed it means three:

       sample,SiO2,FeOT,MgO
       olivine,40.95,9.55,49.10
       ",38.20,23.10,38.50
       ",36.10,35.00,28.70

   It exits with 0. The second row is named `,38.20,23.10,38.50` and has the third sample's results, so the name is the only sign. A single mark is refused.
3. **A ratio may name an ion that can't exist.** `ratio Fo: Mg / Mg Fe+`, a slip for `Fe2+`, gives Fo 100.00 for the first olivine above, in place of 90.16. Iron is only ever Fe2+ or Fe3+, and nothing else in the row changes. `Mg / Mg+ Fe2+`, with the plus meant as a sum, gives 916.47.
4. **A mistyped atomic weight gets no warning,** though a mistyped weight percent may. With `Fe,5.845`, that olivine is `solved`, with Fe2O3 5.816 and Fo 83.41. The signs are a misfit of 8.34 and the report's molar masses.
