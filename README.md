# mineral-formula

Turns oxide analyses into atoms per formula. For each sample and each mineral template, it normalizes in exact fractions, solves charge balance for Fe2+ and Fe3+, and fills the sites. It prints the working, and ranks the templates by fit.

    stet build -o tmp/mineral-formula
    tmp/mineral-formula examples/analyses.csv --weights examples/weights.csv --templates examples/templates.txt --top 1

Among the working for the first sample, that prints:

    Rank  Template          Misfit  Left over  Unfilled  Charge balance
       1  garnet             0.32%     0.0128    0.0128  solved
       2  amphibole          2.47%     0.1280    0.2678  balanced with no Fe3+
       3  biotite            8.94%     0.1070    0.6078  FLAGGED: needs Fe3+ = -0.6010

`--top N` prints the working for only the best N templates, and still ranks them all. `--exact` prints fractions in place of rounded decimals.

It exits with 0 even if a template is flagged, with 1 for a mistake in a file, with 2 for a wrong option or a file that can't be read, and with 3 if output was lost. If its reader stops early, as `head` does, it ends quietly with 141.

## The three files
The ones in examples/ are a place to start. Their analyses are made up, and their templates are simplified.

**Analyses** are a CSV file in UTF-8, with the samples' names in the first column and weight percents in the rest. Semicolons, tabs and decimal commas work too.

    sample,SiO2,FeOT,MgO
    green grain,40.95,9.55,49.10

- If the names are all numbers, head them `sample`, so that they aren't mistaken for weights.
- Don't leave the names out. A first column of weights under a mistyped heading, such as `Si02`, is usually refused. But if it holds a word, such as `tr`, it passes for names, and its weights are lost.
- Give iron as FeO and Fe2O3, or as a total: FeOT or Fe2O3T.
- A blank, `-`, `n.d.`, `n.a.`, `b.d.`, `bdl` or any limit such as `<0.01` counts as none.
- Formulas are water-free. Columns headed H2O, H2O+, H2O-, F, Cl, LOI, Total or Sum are shown and not used.
- If the oxides that are used total below 80 or above 105, a warning is printed under them. The sample is still worked, since partial analyses are real.

**Atomic weights** are a CSV file with rows such as `Si,28.085`. It has to have O, and the cation of every oxide column.

**Templates** give each mineral's water-free oxygen count, and its sites with their capacities and ions.

    mineral amphibole
      oxygens 23
      site T 8: Si Al
      site C 5: Al Ti Fe3+ Mg Fe2+ Mn
      site B 2: Mg Fe2+ Mn Ca Na
      optional A 1: Na K  # may be partly empty

Sites fill from the top down, and each takes its ions from left to right. An element with no charge stands for all its ions, from the highest charge down, so `Fe` means `Fe3+ Fe2+`. Counts may have up to three decimal places.

A template may also have one `cations` line, which names the cations to normalize on:

    cations 13 without Ca Na K
    cations 15

The cations of all the elements that aren't listed are scaled to add up to the count, which needn't match the sites. The listed ones are scaled with them, and stay in the formula and its charge. A sample that has only listed elements is worked as if there were no such line.

The example `Ca-Na amphibole` uses the 13-cation line, and gives ideal riebeckite its 2 Fe3+, where the plain `amphibole` gives it none. **This Fe3+ is an estimate, and it can run high.** The scheme doesn't suit Fe-Mg amphiboles such as cummingtonite, since it assumes that no Fe, Mg or Mn is in the B site.

## The method
1. Each weight percent becomes moles of cations, and all the iron is pooled as Fe2+.
2. The cations are scaled to the sites' total capacity, or as the template's `cations` line says. The charge that the oxygens still need is the Fe3+, and the rest of the iron is Fe2+ (Droop, 1987).
3. If either would be negative, the template is **flagged** with that amount. Its formula is then scaled to the oxygens, with all the iron in the other state. If no `cations` line applies and there are only too few cations for the optional sites, there's no flag, and Fe3+ is taken as 0.
4. The sites are filled, and what doesn't fit is left over.
5. The **misfit** is the atoms left over plus the room left in required sites, as a share of all the sites' capacity. The lowest ranks first.

A small flag is usually analytical error. A low misfit only says that the atoms fit: a loose template fits many things, and no analysis can tell polymorphs apart.

## What's proved and what's tested
**Proved,** for every input on which the calculation finishes. A sample is only ever handed to the report with its own ranking against all the templates that were read, and in that ranking:
- The cations are in the exact proportions of the sample's weights over their molar masses, times the cations in each oxide.
- Every formula's charge equals its oxygens', and its elements keep those proportions. All its iron is Fe2+ or Fe3+, and no amount can be negative.
- A template is flagged exactly when charge balance would need negative iron, and the mismatch is exactly that amount. Its formula then has none of that kind of iron.
- A `cations` line applies exactly when the sample has an element that it doesn't list. Its template is then flagged exactly when that scale needs negative iron. Otherwise it's solved, and the counted cations add up to exactly the line's count.
- The trial cations, charge and iron that lead to the split are exact.
- Every atom of every ion in a formula is in one of its template's sites or among the left-overs.
- No site holds more than its capacity, or an ion that it doesn't list.
- An ion only gets past a site that lists it if that site is full of ions that it lists no later. That includes the order of a plain element's ions.
- The left-over atoms, the unfilled room and the misfit are those of the filled sites, as defined above.
- Each template is ranked once, and none comes after one that fits worse. Among equal misfits the unflagged come first, and then the file's order decides.

It's also proved that the report doesn't start until all three files have been accepted.

These steps are proved alone, and their use by the readers and the report is only tested:
- A decimal that's accepted as a weight is read exactly, and a molar mass is the exact sum of its atomic weights.
- Rounding to a given number of places goes to the nearest, with halves going up.
- The place at which a small amount first stops rounding to zero is found exactly.
- A total calls for a warning exactly when it's below 80 or above 105.
- A template's rank is one more than the number that beat it.
- The list of ions to print has each ion that's present, once.

**The proofs stop** at the samples and templates that the readers return, and at the ranking that the report is given. So these are **only tested**:
- Reading the three files and the options, refusing mistakes, and the exit codes.
- All of the printed text, including that every sample, site, left-over atom, flag and warning appears in it. That takes in the figures that only the report works out, such as oxygen moles and totals, and the lowest terms of `--exact`.

On generated files with several samples and templates, every line that the command prints is compared with a separate exact model, rounded and with `--exact`. A floating-point model also checks the atoms, sites, mismatches and misfits. Both follow the method above, so they don't show that it suits a given mineral.

**Checked at run time:** as each value is made, that no denominator is zero, a sample has an oxide, a template has a site, and its counts are above 0. The readers refuse input that would break these, so a failure would be a bug, and would stop the program.
