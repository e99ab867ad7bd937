# Notes

## Rules that must always hold
1. Every calculated atom is either assigned to a site or listed as left over. No site holds more than its capacity, or an ion that it doesn't list.
2. Sites fill in the template's order, and each takes its ions in the order that it lists them.
3. Every formula's charge balances its oxygens exactly, its elements keep the proportions that the analysis gave, and none of its amounts is negative.
4. If charge balance would need a negative amount of iron, however little, the template is flagged and the mismatch is shown.
5. A `cations` line applies unless the sample has only the elements that it lists. When it applies, its template is flagged exactly when that scale needs negative iron, even if it has optional sites. With no flag, the counted cations add up to exactly its count, unless the formula's iron is as measured.
6. `--measured-iron` affects only a sample that gives both FeO and Fe2O3 above zero. That sample keeps exactly its split under every template, is marked `iron as measured`, and has the same flags as without the option.
7. Every template is ranked, and none comes after one that fits worse.
8. Ratios, `--mineral` and the order of an analysis's columns change no formula or ranking.
9. Nothing is rounded until it's printed.
10. Each sample has one row in the table, which agrees with its report and hides no flag, warning, tie or left-over atom. The row's FeO and Fe2O3 together hold exactly the sample's iron, in exactly its formula's proportion of Fe2+ to Fe3+.
11. No accepted heading, site or ratio gives an element a charge outside README.md's list, if it's on that list. That includes a heading whose column is empty or comes first.
12. Ditto marks never merge two samples or drop one unnoticed.

## Other rules

### Reading the files
- One mistake in any file stops the run before anything is printed. That includes two lines with only a CR between them, an unknown or repeated column, a weight in an oxide's column that's negative or has an exponent, a sample with no oxides, and a sample that gives total iron beside other iron.
- An unknown `--mineral` is only refused once the three files have been accepted, so a mistake in a file is reported first.
- A first column is refused if its heading is an oxide. So is one that holds only numbers, unless they count 1, 2, 3 and so on, or its heading is blank or has one of these words: sample, name, label, id, number, no, nr, analysis, point, pt, spot, grain.
- The cells of an unused column, such as H2O or LOI, aren't checked, and are shown as typed.
- A lone CR in a quoted cell counts as a line break in the rule about ditto marks. That rule doesn't apply to the header or the atomic weights.
- A template may list elements that have no atomic weight or aren't in the analyses.
- A `cations` line may list any plain element, even Fe. One that's listed twice is left out once, and printed twice.
- A ratio's slash needs no spaces around it. Its name may hold a slash too, as in `Fe3+/Fe`.

### The calculation
- Only iron changes its charge. Every other cation keeps the charge of its oxide, so mixed oxides such as Fe3O4 are refused.
- With optional sites and no `cations` line, charge balance allows a range of Fe3+, and the least is taken, even where the report says "solved".

### Printing
- A printed row may not add up in its last place, since each number is rounded by itself. An amount that isn't zero gets enough extra places to show that.
- The exact total decides a sample's warning, so 79.9999 gets one though it's printed as 80.000.
- The table's ratio columns are in the order that their names first appear among the templates that its rows use. A template that no row uses has no say in that order.
- Ratio names differ by case, so `Fo` and `fo` get a column each. One named `misfit` gets a second column headed `misfit %`.
- The table's lines end in LF. A control character in a name, even a line break, is printed as U+FFFD, as in the report.
