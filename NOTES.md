# Notes

## Open questions about the spec
None.

## Rules that must always hold
1. Every calculated atom is either assigned to a site or listed as left over.
2. No site holds more than its capacity, or an ion that it doesn't list.
3. Sites fill in the template's order, and each takes its ions in the order that it lists them. The order of an analysis's columns changes no formula or ranking.
4. If charge balance would need a negative amount of iron, the template is flagged and the mismatch is shown. No formula has a negative amount in it.
5. Every formula's charge balances its oxygens exactly, and its elements keep the proportions that the analysis gave.
6. Nothing is rounded until it's printed.
7. Every template is ranked, and none comes after one that fits worse.
8. When a `cations` line applies, its template is flagged exactly when that scale needs negative iron, even if it has optional sites. Otherwise the counted cations add up to exactly its count. The line applies unless the sample has only the elements that it lists.

## Other rules
- The misfit is the atoms left over plus the room left in required sites, as a share of all the sites' capacity. A flag only breaks ties.
- Among templates with the same misfit, the unflagged come first. Any that still tie share a rank, and stay in the file's order.
- There's no tolerance: any negative iron is flagged, however little.
- A flagged formula stays on its template's oxygens, with all the iron in the one state that comes closest.
- A measured FeO and Fe2O3 are pooled, and charge balance splits the iron again.
- With optional sites and no `cations` line, charge balance allows a range of Fe3+, and the least is taken, even where the report says "solved".
- A template has at most one `cations` line. Its count needn't match the sites, and it may list any plain element, even Fe. One that's listed twice is left out once, and printed twice.
- A sample whose used oxides total below 80 or above 105 gets a warning, which changes nothing else. The exact total decides, so 79.9999 gets one though it's printed as 80.000.
- The cells of an unused column, such as H2O or LOI, aren't checked, and are shown as typed.
- Printing rounds half up, so a printed row may not add up in its last place. An amount that isn't zero gets enough extra places to show that.
- Only iron changes its charge. Every other cation keeps the charge of its oxide, so mixed oxides such as Fe3O4 are refused.
- One mistake in any file stops the run before anything is printed. That includes two lines with only a CR between them, an unknown or repeated column, a negative number or one with an exponent, a sample with no oxides, and a sample that gives total iron beside other iron.
- A first column is refused if its heading is an oxide. So is one that holds only numbers, unless they count 1, 2, 3 and so on, or its heading is blank or has one of these words: sample, name, label, id, number, no, nr, analysis, point, pt, spot, grain. A mistyped first column that holds a word, such as `tr`, passes for names.
- A template may list elements that have no atomic weight or aren't in the analyses.
