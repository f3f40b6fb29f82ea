# Notes

## Open questions about the spec
- **What does a chained rule receive?** It gets the degree that the earlier rules reached, and not a balance point. A word that no rule supports has degree 0, so `risk is not high` is fully true when nothing says that the risk is high.
- **Do rules that agree add up?** No. A conclusion is as true as its strongest rule, so writing the same advice twice changes nothing. What's shown as a rule's contribution is its own strength, even if a stronger rule says the same.
- **Is "a little faster" a speed or a change of speed?** That's up to whoever declares the output. The program doesn't know the stirrer's present speed, so the range of a change bounds only the change.

## Rules that must always hold
1. Every degree of truth is an exact fraction from zero to one.
2. The order of my rules never changes the result.
3. A recommended setting lies within its declared range, both exactly and as it's printed.
4. When no rule applies, I'm told so and get no setting. When one applies, however weakly, I get a setting.
5. The setting is the balance point of the combined conclusions, with their overlap counted once.
6. A condition that's listed as uncovered really has no rule, and no uncovered condition is left out.
7. A mistake in my rules or readings is refused, and never turned into advice.
