# Notes

## Open questions about the spec
SPEC.md is a brief, so these were decided here. The owner may want them otherwise.

- **Does a tie hold both ways?** Yes. The spec says "some chain of ties", so a later bundle can hold
  on an earlier one that it was tied to.
- **Who causes a loss in a dance?** Whoever last tied the knot that gave way, even if someone else
  had plucked the bundle's other support. If several knots snap, they go oldest first, and a bundle
  is charged to the knot that held it last.
- **What stops the first player from safely peeling the bear, newest bundle first?** The spec has
  nothing, so every pluck after a turn's first also strains a random knot.

## What must always hold
1. A bundle stays on exactly as long as some chain of ties connects it to the dancer.
2. Every bundle is worn, held by one player or lying in the street. None vanishes or comes back.
3. I'm shown only the ties that I made or uncovered.
4. I'm charged only for a loss that I caused, and every loss is charged once.
5. Straw that I've banked stays mine, and nobody else can make my move.
6. A game always reaches its end, even if someone stalls or walks away.
