# mineral-formula

Turns oxide analyses into atoms per formula. For each sample and each mineral template, it normalizes in exact fractions, solves charge balance for Fe2+ and Fe3+, and fills the sites. It prints the working, and ranks the templates by fit.

    stet build -o tmp/mineral-formula
    tmp/mineral-formula examples/analyses.csv --weights examples/weights.csv --templates examples/templates.txt --top 1

Among the working for the first sample, that prints:

    Rank  Template    Misfit  Left over  Unfilled  Charge balance
       1  garnet       0.32%     0.0128    0.0128  solved
       2  amphibole    2.47%     0.1280    0.2678  balanced with no Fe3+
       3  biotite      8.94%     0.1070    0.6078  FLAGGED: needs Fe3+ = -0.6010

`--top N` prints the working for only the best N templates, and still ranks them all. `--exact` prints fractions in place of rounded decimals.

It exits with 0 even if a template is flagged, with 1 for a mistake in a file, with 2 for a wrong option or a file that can't be read, and with 3 if output was lost.

## The three files
The ones in examples/ are a place to start. Their analyses are made up, and their templates are simplified.

**Analyses** are a CSV file in UTF-8, with the samples' names in the first column and weight percents in the rest. Semicolons, tabs and decimal commas work too.

    sample,SiO2,FeOT,MgO
    green grain,40.95,9.55,49.10

- Give iron as FeO and Fe2O3, or as a total: FeOT or Fe2O3T.
- A blank, `n.d.`, `bdl` or `<0.01` counts as none.
- Formulas are water-free. Columns headed H2O, H2O+, H2O-, F, Cl, LOI, Total or Sum are shown and not used.

**Atomic weights** are a CSV file with rows such as `Si,28.085`. It has to have O, and the cation of every oxide column.

**Templates** give each mineral's water-free oxygen count, and its sites with their capacities and ions.

    mineral amphibole
      oxygens 23
      site T 8: Si Al
      site C 5: Al Ti Fe3+ Mg Fe2+ Mn
      site B 2: Mg Fe2+ Mn Ca Na
      optional A 1: Na K  # may be partly empty

Sites fill from the top down, and each takes its ions from left to right. An element with no charge stands for all its ions. Counts may have up to three decimal places.

## The method
1. Each weight percent becomes moles of cations, and all the iron is pooled as Fe2+.
2. The cations are scaled to the sites' total capacity. The charge that the oxygens still need is the Fe3+, and the rest of the iron is Fe2+ (Droop, 1987).
3. If either would be negative, the template is **flagged** with that amount. Its formula is then scaled to the oxygens, with all the iron in the other state. If there are only too few cations for the optional sites, there's no flag, and Fe3+ is taken as 0.
4. The sites are filled, and what doesn't fit is left over.
5. The **misfit** is the atoms left over plus the room left in required sites, as a share of all the sites' capacity. The lowest ranks first.

A small flag is usually analytical error. A low misfit only says that the atoms fit: a loose template fits many things, and no analysis can tell polymorphs apart.

## What's proved and what's tested
Proved, for every input on which the calculation finishes:
- Filling the sites puts every atom of every ion in a site or among the left-overs.
- No site holds more than its capacity, or an ion that it doesn't list.
- An ion only gets past a site that lists it if that site is full of ions that it lists no later.
- Given the molar masses, each oxide's cation moles are exact, and so is putting them over a common denominator.
- Every formula's charge equals its oxygens', and its elements keep the proportions of the moles. No amount in it can be negative.
- A template is flagged exactly when charge balance would need negative iron, and the mismatch is exactly that amount.
- The misfit is as defined above. Every template is ranked, in order of misfit.

Only tested: reading the files, molar masses, passing each step's answer to the next, breaking ties, the intermediate figures in the working, and all rounding and printing. The printed atoms, sites, mismatches and misfits are compared with a separate floating-point model on generated samples and templates.
