# Notes

## Open questions
SPEC.md is a short brief. These are the readings that were taken where it's silent.

- **Is "an extra kilogram" before or after its growth allowance?** After. A 1 kg instrument with a
  30% allowance costs 1.3 times the figure shown.
- **How big is a tank?** It weighs a percentage of the fuel that its stage burns, and has a growth
  allowance of its own. Fixed hardware, reserves and unusable fuel are entered as parts.
- **What does a separation drop?** A whole stage. A probe or a heat shield is a stage with no burns.
- **When have tank and fuel sizes failed to settle?** When they still change after 10,000 passes, or
  the mass passes a trillion kilograms. A design that would settle only later is flagged too.

## Rules that must always hold
1. A dropped part counts in every burn before its separation, and in none after it.
2. Each part's growth allowance is applied exactly once, and so is each tank's.
3. If tank and fuel sizes fail to settle, the design is flagged, and no launch mass, margin or cost
   is claimed, on the screen or in the mass statement.
4. The launch mass is all the parts, tanks and fuel, and nothing else. No burn is short of fuel, and
   no tank is too small for its fuel.
5. The cost of a kilogram on a stage is what the launch mass really gains when I add one there.
6. The figures that I see are those of the design that I see.
7. My edits aren't lost silently, and neither are anybody else's.
