# Notes

## Open questions about the spec
- **What is "fit"?** The spec doesn't say. Here it's the atoms left over plus the room left empty, as a share of the sites' capacity.
- **Should a flag push a template down the ranking?** Here it doesn't, except in a tie. Ordinary analytical error flags the right mineral about as often as not, and a mineral with no iron nearly always.
- **What formula does a flagged template get?** Here it's the usual one on the template's oxygens, with all the iron in the one state that comes closest.
- **Should a measured FeO and Fe2O3 be kept?** Here they aren't. All iron is pooled, and charge balance splits it again.

## Rules that must always hold
1. Every calculated atom is either assigned to a site or listed as left over.
2. No site holds more than its capacity, or an ion that it doesn't list.
3. Sites fill in the template's order, and each takes its ions in the order that it lists them.
4. If charge balance would need a negative amount of iron, the template is flagged and the mismatch is shown. No formula has a negative amount in it.
5. Every formula's charge balances its oxygens exactly, and its elements keep the proportions that the analysis gave.
6. Nothing is rounded until it's printed.
7. Every template is ranked, and none comes after one that fits worse.
