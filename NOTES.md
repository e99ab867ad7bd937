# Notes

## Open questions about the spec
1. Should a nearly pure magnetite rank `spinel` first with no tie, as other spinels do? Without its measured iron it could be hematite, which the example `ilmenite` template covers. So for now a pure one ties with `ilmenite`, and one with a trace of silica and up to about 2% MgO can rank as a flagged `ilmenite`. Taking hematite out of that template would end both, but would call every hematite a perfect `spinel`.
2. May two more patterns of ditto marks be refused? The ticket reads a cell with only a line break or only the separator as before, but these would then lose a sample, so for now rule 15 wins. One is a row with a cell of only a line break, and either too many cells or one that starts with the separator, as two lines like `",41,",51,"` make. The other is an empty row with a quoted tab in a file with tabs, as a row of only ditto marks makes.

## Rules that must always hold
1. Every calculated atom is either assigned to a site or listed as left over.
2. No site holds more than its capacity, or an ion that it doesn't list.
3. Sites fill in the template's order, and each takes its ions in the order that it lists them. The order of an analysis's columns changes no formula or ranking.
4. If charge balance would need a negative amount of iron, the template is flagged and the mismatch is shown. No formula has a negative amount in it.
5. Every formula's charge balances its oxygens exactly, and its elements keep the proportions that the analysis gave.
6. Nothing is rounded until it's printed.
7. Every template is ranked, and none comes after one that fits worse.
8. When a `cations` line applies, its template is flagged exactly when that scale needs negative iron, even if it has optional sites. Otherwise the counted cations add up to exactly its count, unless the formula's iron is as measured. The line applies unless the sample has only the elements that it lists.
9. A row's FeO and Fe2O3 together hold exactly the sample's iron, in exactly its formula's proportion of Fe2+ to Fe3+.
10. Each sample has one row in the table, which agrees with its report and hides no flag, warning, tie or left-over atom.
11. Ratios and `--mineral` change no formula or ranking.
12. With `--measured-iron`, a sample that gives both FeO and Fe2O3 above zero keeps exactly that split under every template, and is marked `iron as measured`. Its flags are those that it has without the option.
13. `--measured-iron` changes no answer for a sample unless it gives both FeO and Fe2O3 above zero.
14. No accepted heading, site or ratio gives an element a charge outside README.md's list, if it's on that list. That includes a heading whose column is empty or comes first.
15. Ditto marks never merge two samples or drop one unnoticed.

## Other rules
- The misfit is the atoms left over plus the room left in required sites, as a share of all the sites' capacity. A flag only breaks ties.
- Among templates with the same misfit, the unflagged come first. Any that still tie share a rank, and stay in the file's order.
- There's no tolerance: any negative iron is flagged, however little.
- A flagged formula stays on its template's oxygens. Unless its iron is as measured, it's all in the one state that comes closest.
- Without `--measured-iron`, a measured FeO and Fe2O3 are pooled, and charge balance splits the iron again.
- With optional sites and no `cations` line, charge balance allows a range of Fe3+, and the least is taken, even where the report says "solved".
- A template has at most one `cations` line. Its count needn't match the sites, and it may list any plain element, even Fe. One that's listed twice is left out once, and printed twice.
- A sample whose used oxides total below 80 or above 105 gets a warning, which changes nothing else. The exact total decides, so 79.9999 gets one though it's printed as 80.000.
- The cells of an unused column, such as H2O or LOI, aren't checked, and are shown as typed.
- Printing rounds half up, so a printed row may not add up in its last place. An amount that isn't zero gets enough extra places to show that.
- Only iron changes its charge. Every other cation keeps the charge of its oxide, so mixed oxides such as Fe3O4 are refused.
- One mistake in any file stops the run before anything is printed. That includes two lines with only a CR between them, an unknown or repeated column, a weight in an oxide's column that's negative or has an exponent, a sample with no oxides, and a sample that gives total iron beside other iron.
- A first column is refused if its heading is an oxide. So is one that holds only numbers, unless they count 1, 2, 3 and so on, or its heading is blank or has one of these words: sample, name, label, id, number, no, nr, analysis, point, pt, spot, grain. A mistyped first column passes for names if it holds a negative number, an exponent or a word such as `tr`, unless its heading breaks rule 14.
- A lone CR in a quoted cell counts as a line break in the rule about ditto marks. That rule doesn't apply to the header or the atomic weights.
- Every oxide column needs its cation's atomic weight, even an empty iron column.
- A template may list elements that have no atomic weight or aren't in the analyses.
- The table's ratio columns are in the order that their names first appear among the templates that its rows use. A template that no row uses has no say in that order.
- Ratio names differ by case, so `Fo` and `fo` get a column each. One named `misfit` gets a second column headed `misfit %`.
- A ratio's slash needs no spaces around it. Its name may hold a slash too, as in `Fe3+/Fe`.
- The table's lines end in LF. A control character in a name, even a line break, is printed as U+FFFD, as in the report.
- An unknown `--mineral` is only refused once the three files have been accepted, so a mistake in a file is reported first.
- With the example templates, Mg-Fe-Al-Cr spinels rank `spinel` first, with no tie, apart from the magnetites of question 1. The example olivine has no Al in its T site, and the example quartz no Ti, so a trace of either may be left over.
