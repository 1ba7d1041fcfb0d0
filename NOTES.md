# Notes

## Open questions
- **What does "in order" mean once a clock has been set back?** Here it's the order of the lists, which are taken to be as recorded, and are never sorted.
- **What does a time convert to if the clock showed it on both sides of a jump?** It has two answers, so the conversion fails and names the segments. Each of those can still convert it.
- **How near is "nearly as well"?** Here a rival has to make three quarters as many pairs, or just one fewer. So two lists of two like events are ambiguous, while a handful of evenly spaced events whose misses happen to line up may not be.
- **What if the clocks drift by more than `max_drift`?** Here the whole call fails with `NoMatch`, even if only one stretch does. A failure of its own would tell the caller more, but would change what callers have to catch.
- **Should lists match when they're too short to rule out chance?** Here the caller's word is taken, so unrelated ones can match, and not always with a mark.
- **Is a result that's marked ambiguous bound by rule 7?** Among ticks with many misses, it often has segments where no clock jumped.

## Rules that must always hold
1. No event is paired twice, and pairs never cross.
2. An event is only paired with one of its own kind.
3. Every pair agrees within the tolerance after conversion, in both directions.
4. No event is lost: each is either paired or listed as unmatched, and never both.
5. Within a segment, converting never reverses two times, and converting there and back returns to within a microsecond.
6. A guess is never passed off as certain: if a rival offset fits nearly as well, the result is marked ambiguous.
7. A new segment starts only where one offset and drift evidently stopped fitting.

## Other rules
- An event with no kind is only paired with another that has none.
- A jump is evident once the pairs beyond it are unlikely to be chance. That takes at least four, and more if events are crowded or missed. Fewer are left unmatched, and are reported as a rival if they're at least three and half as many as the main segment's, or if they fit nearly as well.
- Each segment has its own drift. A drift that wanders by more than the tolerance starts a new segment, as a jump does.
- A drift beyond `max_drift` isn't a jump. If it would start a segment or end one early, anywhere in the recordings, they don't match.
- A pause in either recorder doesn't start a segment.
- Lists that are too short to rule out chance match if one offset pairs half of the shorter one. So do any of up to 100 events each, whatever the drift. If that's the only match, it has one segment and no drift.
- Kinds that only one list has are left unmatched, and don't count against a match.
- Where pairs compete, closer ones are favored: an exact pair counts twice as much as one at the edge of the tolerance. Two unrelated events that happen to agree are paired like any others.
- Among offsets that nearly tie, the one that pairs the most kinds is chosen, so one marker decides among ticks. The result is still marked ambiguous.
- A rival may compete with all the pairs, or with one segment's among the events between its neighbors. It may even have more pairs than the offset that was chosen.
- Only one rival of each stretch is listed, which is the strongest that was found.
