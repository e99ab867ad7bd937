# mineral-formula

This command works out which mineral a chemical analysis comes from, and gives that mineral's formula. It's for geology students who get back analyses that list oxides by weight, and who want to see the working as well as the answer.

You give it your analyses, a table of atomic weights, and a template for each mineral that you might have. For each sample and each template, it finds the atoms per formula in exact fractions, splits the iron into Fe2+ and Fe3+ by charge balance, and fills the mineral's sites. It then ranks the templates by how well they fit. The calculation is proved, while reading the files and printing the results are only tested, as [the last section](#whats-proved-and-whats-tested) explains.

## A first run
Run these commands from the top of the project. They build the program, save one analysis, and try it on the example templates.

    stet build -o tmp/mineral-formula
    cat > tmp/grain.csv <<END
    sample,SiO2,TiO2,Al2O3,FeOT,MnO,MgO,CaO
    red grain,37.60,0.05,21.10,32.40,1.20,4.60,3.10
    END
    tmp/mineral-formula tmp/grain.csv --weights examples/weights.csv --templates examples/templates.txt --top 1

The report starts with the moles of each oxide. Then it ranks all eleven templates, of which these are the first three:

    Rank  Template          Misfit  Left over  Unfilled  Charge balance
       1  garnet             0.32%     0.0128    0.0128  solved
       2  amphibole          2.47%     0.1280    0.2678  balanced with no Fe3+
       3  biotite            8.94%     0.1070    0.6078  FLAGGED: needs Fe3+ = -0.6010

The best fit comes first, so this grain is a garnet.

- `Left over` is the atoms per formula that no site could take, and `Unfilled` is the room left in sites that should be full.
- `Misfit` is those two together, as a share of all the sites' capacity. A perfect fit has 0%.
- `Charge balance` says how the iron was split. It's `solved` if a mix of Fe2+ and Fe3+ balances the oxygens. It's `balanced with no Fe3+` if optional sites have room, so that the Fe3+ can't be found and is taken as 0. It's `FLAGGED` if the balance would need a negative amount of iron, and that amount is shown.

A small flag is usually analytical error, and a low misfit doesn't always name the right mineral, so read [the limits of a ranking](#the-limits-of-a-ranking) too.

Since the command has `--top 1`, the report goes on with the working for just the best template. That shows how its iron was split and its sites were filled, and ends with the formula:

    Formula: Z(Si4+ 2.9842, Al3+ 0.0158) Y(Al3+ 1.9579, Ti4+ 0.0030, Fe3+ 0.0391) X(Ca2+ 0.2636, Mn2+ 0.0807, Mg2+ 0.5443, Fe2+ 2.0987) O12
    Left over: Fe3+ 0.0128
    Ratios: Alm 70.26%, Prp 18.22%, Sps 2.70%

Z, Y and X are garnet's sites, and each lists the atoms that it holds for every 12 oxygens. The ratios say that this garnet is about 70% almandine. To try seven samples at once, use examples/analyses.csv in place of tmp/grain.csv.

## The three files
The files in examples/ are a place to start. Their analyses are made up, and their templates are simplified.

### Analyses
The analyses are a CSV file in UTF-8, with the samples' names in the first column and weight percents in the rest. Semicolons, tabs and decimal commas work too.

    sample,SiO2,FeOT,MgO
    green grain,40.95,9.55,49.10

- If the names are all numbers, head them `sample`, so that they aren't mistaken for weights.
- Don't leave the names out. A first column of weights under a mistyped heading, such as `Si02`, is usually refused. But if it holds a negative number, an exponent or a word such as `tr`, it passes for names, and its weights are lost.
- A heading with an [impossible charge](#charges), such as `NaO`, is refused, even if its column is empty or comes first.
- Don't use ditto marks (`"`), since CSV takes all that's between two of them for one cell. So in a sample's row, a quoted cell that holds both a line break and the file's separator is refused, even if you meant it. A cell may hold one or the other, except in two rare patterns that ditto marks also make:
  - A row is refused if it has a cell of only a line break, and also has too many cells or one that starts with the separator. Two lines like `",41,",51,"` make such a row.
  - In a file with tabs, an empty row is refused if it has a quoted tab. A row of only ditto marks makes one.
- Give iron as FeO and Fe2O3, or as a total: FeOT or Fe2O3T.
- A blank, `-`, `n.d.`, `n.a.`, `b.d.`, `bdl` or any limit such as `<0.01` counts as none.
- Formulas are water-free. Columns headed H2O, H2O+, H2O-, F, Cl, LOI, Total or Sum are shown and not used.
- If the oxides that are used total below 80 or above 105, a warning is printed under them. The sample is still worked, since partial analyses are real.

### Atomic weights
The atomic weights are a CSV file with rows such as `Si,28.085`. It has to have O, and the cation of every oxide column, even an empty one. The weights are trusted as typed, so a slip such as `Fe,5.845` gets no warning.

### Templates
The templates are a text file that gives each mineral's water-free oxygen count, and its sites with their capacities and ions.

    mineral amphibole
      oxygens 23
      site T 8: Si Al
      site C 5: Al Ti Fe3+ Mg Fe2+ Mn
      site B 2: Mg Fe2+ Mn Ca Na
      optional A 1: Na K  # may be partly empty

Sites fill from the top down, and each takes its ions from left to right. An element with no charge stands for all its ions, from the highest charge down, so `Fe` means `Fe3+ Fe2+`. Counts may have up to three decimal places.

A template may also have one `cations` line, which names the cations to normalize on:

    cations 13 without Ca Na K
    cations 15

The cations of all the elements that aren't listed are scaled to add up to the count, which needn't match the sites. The listed ones are scaled with them, and stay in the formula and its charge. A sample that has only listed elements is worked as if there were no such line.

The example `Ca-Na amphibole` uses the 13-cation line, and gives ideal riebeckite its 2 Fe3+, where the plain `amphibole` gives it none. **This Fe3+ is an estimate, and it can run high.** The scheme doesn't suit Fe-Mg amphiboles such as cummingtonite, since it assumes that no Fe, Mg or Mn is in the B site.

A template may have any number of `ratio` lines, for end members and the like:

    ratio Fo: Mg / Mg Fe2+

The value is 100 times the formula's atoms on the left, over those on the right, left-overs included. Ions are written as in a site, and one that's matched twice on a side counts once. The name is one word, and since `#` starts a comment, write `XMg` and not `Mg#`. The template's working then ends with a line such as `Ratios: Fo 90.16%`, which has `-` if the right side is zero.

The examples have Fo for olivine, Wo, En and Fs for pyroxene, Alm, Prp and Sps for garnet, An, Ab and Or for feldspar, and XMg for the amphiboles and biotite. Pyroxene's ratios count all the iron, while Fo, XMg and garnet's count only Fe2+.

### Charges
These elements may have only these charges. A heading, site or ratio that gives one of them another, as `NaO` and `Fe+` do, is refused.

| Charge | Elements |
|-|-|
| 1+ | Li, Na, K |
| 2+ | Mg, Ca, Sr, Ba |
| 3+ | Al |
| 4+ | Si |
| 2+ or 3+ | Fe |

Other elements aren't checked, so MnO2 and Ti2O3 work, and so does a slip such as `TiO` for `TiO2`, or `Mn+` for `Mn2+`. A plain element has no charge to check.

## Options and exit codes
The command always needs the analyses, `--weights` (or `-w`) and `--templates` (or `-t`). With no other option, it prints the working for every template.

| Option | What it does |
|-|-|
| `--top N` | It prints the working for only the best N templates, and still ranks them all. It can't be used with `--mineral` or `--table`. |
| `--mineral NAME` | It prints the working for only the template with exactly that name, whatever its fit. |
| `--table` | It prints [a table for a spreadsheet](#the-results-table) in place of the report. |
| `--measured-iron` | It keeps a sample's [own FeO and Fe2O3](#measured-iron). |
| `--exact` | It prints fractions in place of rounded decimals. |

| Exit code | What it means |
|-|-|
| 0 | The results were printed, even if a template is flagged. |
| 1 | A file has a mistake in it. |
| 2 | An option is wrong, the mineral is unknown, or a file can't be read. |
| 3 | Some output was lost. |
| 141 | The reader stopped early, as `head` does, so the command ended quietly. |

## The results table
`--table` prints CSV in place of the report, with a row for each sample. With the example weights and templates, these analyses

    sample,SiO2,FeOT,MgO
    green grain,40.95,9.55,49.10
    black cube,,92.10,0.20

give this table:

    sample,mineral,rank,tied with,misfit %,charge balance,total,warning,FeO,Fe2O3,new total,Si4+,Fe3+,Fe2+,Mg2+,Fo %,formula,left over
    green grain,olivine,1,,0.44,FLAGGED: needs Fe3+ = -0.0118,99.600,,9.550,0.000,99.600,1.0044,0.0000,0.1959,1.7953,90.16,"T(Si4+ 1.0000) M(Mg2+ 1.7953, Fe2+ 0.1959) O4",Si4+ 0.0044
    black cube,spinel,1,,0.00,solved,92.300,,30.462,68.501,99.163,0.0000,2.0000,0.9884,0.0116,,"B(Fe3+ 2.0000) A(Mg2+ 0.0116, Fe2+ 0.9884) O4",

- A row comes from the first template in the sample's ranking, or from the one that `--mineral` names. Either way, `rank` and `tied with` are among all the templates.
- `FeO` and `Fe2O3` are the sample's iron, however it was given, split as the formula splits it. **In a flagged row, that puts all the iron in one of them,** which moves ratios such as Fo too. But a row that says `iron as measured` has them as they were given.
- `new total` is those two plus the other oxides that are used. It tells hematite from magnetite: pure iron oxide fits both the `ilmenite` and the `spinel` template, so try each with `--mineral`, and see which totals about 100.
- The atoms, left-overs included, have a column for each oxide column. Iron has two, `Fe3+` and `Fe2+`.
- Each ratio of the templates that the rows use has a column. Its cell is empty if it has no value, or if the row's template lacks it.

Cells are printed as in the report. A spreadsheet may take a name that starts with `=` for a formula, or an exact `1/2` for a date, so import such columns as text.

## Measured iron
Textbook and wet-chemical analyses give FeO and Fe2O3 separately. They're normally pooled, and `--measured-iron` keeps them apart in each sample that gives both above zero. Its FeO becomes Fe2+, its Fe2O3 becomes Fe3+, and the formula is scaled to the template's oxygens. The sites, misfit, rank and ratios follow from that formula, so the ranking can tell a hematite from a magnetite.

The ranking and the table then say `iron as measured`, and the table's `new total` equals its `total`. In the working, one line replaces those that split the iron:

    With iron as measured, 11 oxygens balance 7.7596 cations.

A sample with total iron, only one of the two oxides or no iron is worked as without the option, even in the same file. For a measured one:

- **A flag stays.** If charge balance would need negative iron, you get both, as in `FLAGGED: needs Fe3+ = -0.0089; iron as measured`. The formula is the measured one, and the working also shows the steps that lead to the flag.
- **A `cations` line only decides the flag.** Measured iron wins over it, so the counted cations needn't add up to its count.

## The method
Each sample goes through these steps for each template. For measured iron, steps 1 to 3 only decide the flag.

1. Each weight percent becomes moles of cations, and all the iron is pooled as Fe2+.
2. The cations are scaled to the sites' total capacity, or as the template's `cations` line says. The charge that the oxygens still need is the Fe3+, and the rest of the iron is Fe2+ (Droop, 1987).
3. If either would be negative, the template is **flagged** with that amount. Its formula is then scaled to the oxygens, with all the iron in the other state. Optional sites may stay empty, unless a `cations` line applies. So a negative Fe3+ is worked out again with the cations scaled to just the required sites. If it's still negative, the flag shows that amount. If not, there's no flag, and Fe3+ is taken as 0.
4. The sites are filled, and what doesn't fit is left over.
5. The **misfit** is the atoms left over plus the room left in required sites, as a share of all the sites' capacity. The lowest ranks first, and a flag only breaks ties. Templates that still tie share a rank, and stay in the file's order.

### The limits of a ranking
A low misfit only says that the atoms fit: a loose template fits many things, and no analysis can tell polymorphs apart. With the example templates:

- A hornblende with little or no K2O can rank as a `pyroxene`. `--mineral amphibole` gets its amphibole formula.
- An Mg-Fe-Al-Cr spinel ranks `spinel` first with no tie, unless it's a nearly pure magnetite whose iron isn't measured. A pure one ties with `ilmenite`, whose template covers hematite, and one with a trace of silica and up to about 2% MgO can rank as a flagged `ilmenite`. `--mineral spinel` gets its spinel formula.
- The olivine's T site takes no Al, and the quartz takes no Ti, so a trace of either may be left over.

## What's proved and what's tested
The calculation is proved, for every input on which it finishes. Reading the input and printing the results are only tested.

### Proved
The report and the table start only once all three files have been accepted. Both use each sample's own ranking against all the templates, and these rules hold in it.

**Charges**
- No oxide column, site or ratio gives an element a charge that the program's list rules out. That its list is the one above, that the first heading is checked too and that possible charges are accepted are only tested.

**The formula**
- Its elements are in exactly the proportions that the sample's weights and molar masses give.
- Its charge balances its oxygens exactly. All its iron is Fe2+ or Fe3+, and no amount is negative.
- The cations, charge and iron that steps 2 and 3 of the method work from are exact.

**Flags**
- A template is flagged exactly when charge balance would need negative iron, as in step 3, and the mismatch is exactly that amount. This is judged on the pooled iron, even with `--measured-iron`.
- A flagged formula has none of the kind of iron that would be negative, unless its iron is as measured.
- A `cations` line applies exactly when the sample has an element that it doesn't list. The flag is then judged at the line's count, and with no flag, the counted cations add up to exactly that count, unless the iron is as measured.

**Measured iron**
- A formula that's marked as measured has exactly the sample's own proportion of Fe2+ to Fe3+.
- It's marked so exactly when that's asked for and the sample has both kinds of iron, whatever the template.
- Unless a sample has both kinds, asking for measured iron changes no formula, flag, site or misfit.

**Sites**
- Every atom is in a site or among the left-overs.
- No site holds more than its capacity, or an ion that it doesn't list.
- Sites fill in the template's order, and each takes its ions in the order that it lists them, with a plain element's highest charge first.

**The ranking**
- The left-over atoms, the unfilled room and the misfit are exactly those of the filled sites, as in step 5.
- Each template is ranked once, and none comes after one that fits worse. Among equal misfits the unflagged come first, and then the file's order decides.
- A template's ratios change none of its formula, flag, sites or misfit.
- Each sample gets one row for the table, in order. It holds the first template's result, or the named one's, with its rank and all the templates that tie with it.

### Proved as single steps
Each of these steps is proved, but that the program uses it in the right place is only tested.
- A decimal weight is read exactly, and a molar mass is the exact sum of its atomic weights.
- Rounding goes to the nearest, with halves going up. The first decimal place at which a tiny amount shows is found exactly.
- A total calls for a warning exactly when it's below 80 or above 105.
- A rank in the report is one more than the number of templates that beat it.
- The ions listed for a site, a formula or its left-overs are those that are present, once each.
- The table's FeO and Fe2O3 together hold exactly the sample's iron, in the formula's proportion of Fe2+ to Fe3+. With no iron, both are zero.
- A ratio is exactly the atoms on its left over those on its right, with each ion counted once on a side. It has no value exactly when the right is zero.

### Only tested
- Tests check what the example templates call the example analyses, generated spinels and olivines, and a few oxide minerals.
- Reading the three files, refusing mistakes and the exit codes are tested. That includes which columns and cells count as FeO and Fe2O3, that total iron is never taken for a measured split, and that ditto marks never lose a sample.
- Tests check that each option is read and passed on, including `--measured-iron` and `--mineral`, and which working is shown.
- All of the printed text is tested, including that every sample, site, left-over atom, flag and warning appears in it. So are the figures that are worked out only for printing, such as oxygen moles, totals and the lowest terms of `--exact`.
- The table's columns, quoting and totals are tested. Tests also check that measured FeO and Fe2O3 come back as given, and that the table's cells agree with the report.

On generated files with several samples and templates, every line of the report and every cell of the table is compared with a separate exact model, rounded and with `--exact`, with and without `--measured-iron`. A floating-point model also checks the atoms, sites, mismatches and misfits without that option. Both follow the method above, so they don't show that it suits a given mineral.

### Checked on every run
The program refuses input that would break these rules, and checks them again as it works. A failure there would be a bug, and would stop it.
- No denominator is zero.
- A sample has an oxide, and if it has iron, Fe has an atomic weight.
- A template has a site, and its counts are above 0.
- The mineral that `--mineral` names is in the ranking.
