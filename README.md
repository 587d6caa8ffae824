# pareto
Keeps the items that no other item beats across your criteria. SPEC.md describes it.
