# Notes

## Open questions
- Should a beach that nobody visited count toward the score? It doesn't, because its points would give away waves that nobody reported.
- What are "timid" and "overconfident" measured against? A single call is set beside the true odds, which are those of someone who knows the beach's habits and reads the same buoys. So bad luck is never called overconfidence.
- Should a season outlast the program? SPEC.md doesn't ask for saving, so it doesn't.

## Rules that must always hold
1. Each beach's chances add up to exactly one hundred.
2. The day's waves are fixed before I forecast, and nothing that I publish changes them.
3. A beach's habits never change within a season.
4. Surfers choose where to go from my published numbers alone.
5. I get a true report from every beach that someone visited, and from no other.
6. The coastline, and the waves that nobody saw, stay hidden until the season is over.
7. At a beach that gets a visit, saying what I believe is the best way to score.
