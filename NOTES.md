# Notes

## Open questions
SPEC.md is a brief, so each of these is a decision that the council may want to change.

- **How much coverage is too little?** Under 90% of a day, where heights over two hours apart leave
  a gap. A hydrologist can set both numbers for each station.
- **How is a curve extended?** Along the straight line of its end segment, and never below zero. Real
  curves bend upward, so an estimated flood is probably too low.
- **May an estimated flow set a record?** Yes, and the record is labeled as an estimate.
- **What's the correction before the first visit, or after the last?** That visit's is held, and the
  flows are labeled provisional.
- **What if a logger is moved or reset?** The jump is spread between visits, as drift is. To confine
  it, post one ruler reading from just before the move and one from just after.
- **Who may read?** Anyone may read stations, curves, heights and flows. Visits and keys have
  people's names, so they aren't public.

## Rules that must always hold
1. Each height uses the curve that was in force when it was measured, whenever either was posted.
2. Heights become flows before anything is averaged.
3. A flow from beyond its curve's range is labeled as an estimate, and so is each flow or volume
   that's made from it.
4. A day with too little coverage never sets a low-flow record, and a gap never counts as no water.
5. At a visit the corrected height agrees with the ruler, and drift is spread evenly between visits.
6. A height that was accepted is never overwritten, and is kept until a hydrologist removes it.
7. Only a hydrologist changes curves, a logger writes only its own station's heights, and a volunteer
   writes only their own visits.
