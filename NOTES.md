# Notes

## Open questions
- **What does "in order" mean once a clock has been set back?** Here it's the order of the lists, which are taken to be as recorded, and are never sorted.
- **What does a time convert to if the clock showed it on both sides of a jump?** It has two answers, so the conversion fails and names the segments. Each of those can still convert it.
- **How near is "nearly as well"?** Here a rival has to make three quarters as many pairs, or just one fewer.

## Rules that must always hold
1. No event is paired twice, and pairs never cross.
2. An event is only paired with one of its own kind.
3. Every pair agrees within the tolerance after conversion, in both directions.
4. No event is lost: each is either paired or listed as unmatched, and never both.
5. Within a segment, converting never reverses two times, and converting there and back returns to the start.
6. A guess is never passed off as certain: if a rival offset fits nearly as well, the result is marked ambiguous.
7. A new segment starts only where one offset and drift evidently stopped fitting.
