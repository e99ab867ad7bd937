# Notes

## Open questions about the spec
- **What is "fit"?** The spec doesn't say. Here it's the atoms left over plus the room left empty, as a share of the sites' capacity.
- **Should a flag push a template down the ranking?** Here it doesn't, except in a tie. Ordinary analytical error flags the right mineral about as often as not, and a mineral with no iron nearly always.
- **What formula does a flagged template get?** Here it's the usual one on the template's oxygens, with all the iron in the one state that comes closest.
- **Should a measured FeO and Fe2O3 be kept?** Here they aren't. All iron is pooled, and charge balance splits it again.
- **How should Fe3+ be found when a template has optional sites?** Charge balance then allows a range, and here it's the least Fe3+, even where the report says "solved". So ideal riebeckite, which has 2 Fe3+, gets none from the example amphibole, and has 0.36 Si left over. The alternative is to let a template name the cations to normalize on, as the 13- and 15-cation schemes do.
- **Should a total far from 100 be refused?** Here it's only shown, and isn't judged or rescaled. So 4295 typed for 42.95 is accepted, and turns an olivine into quartz. A limit would also refuse some partial analyses.
- **Should the cells of an unused column, such as H2O or LOI, be checked as numbers?** Here they aren't read at all, and are shown as typed. A negative LOI is a real result.

## Rules that must always hold
1. Every calculated atom is either assigned to a site or listed as left over.
2. No site holds more than its capacity, or an ion that it doesn't list.
3. Sites fill in the template's order, and each takes its ions in the order that it lists them. The order of an analysis's columns changes no formula or ranking.
4. If charge balance would need a negative amount of iron, the template is flagged and the mismatch is shown. No formula has a negative amount in it.
5. Every formula's charge balances its oxygens exactly, and its elements keep the proportions that the analysis gave.
6. Nothing is rounded until it's printed.
7. Every template is ranked, and none comes after one that fits worse.

## Other rules
- Among templates with the same misfit, the unflagged come first. Any that still tie share a rank, and stay in the file's order.
- There's no tolerance: any negative iron is flagged, however little.
- Printing rounds half up, so a printed row may not add up in its last place. An amount that isn't zero gets enough extra places to show that.
- Only iron changes its charge. Every other cation keeps the charge of its oxide, so mixed oxides such as Fe3O4 are refused.
- One mistake in any file stops the run before anything is printed. That includes two lines with only a CR between them, an unknown or repeated column, a negative number or one with an exponent, a sample with no oxides, and a sample that gives total iron beside other iron.
- A first column is refused if its heading is an oxide. So is one that holds only numbers, unless they count 1, 2, 3 and so on, or its heading is blank or has one of these words: sample, name, label, id, number, no, nr, analysis, point, pt, spot, grain.
- A template may list elements that have no atomic weight or aren't in the analyses.
