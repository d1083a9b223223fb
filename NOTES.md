# Notes

## Open questions
SPEC.md is a short brief, so these were decided here.

- Does "lettered swatches" mean drawn in letters, or labeled with them? Both: each crossing is
  its color's letter, and each piece of cloth is named by a letter.
- Should a warp lose some yarn to tying on, as a real one does? It doesn't, because yarn has to
  match the length woven exactly. Warp is only wasted when the player cuts it off.
- Should a season be saved? It isn't. It takes one sitting, and its seed deals the same orders again.

## Rules that must always hold
1. A swatch shows what my warp and my weft really make where they cross.
2. A buyer judges the very yards they are handed, by their crossings and their dye lots. Nobody
   takes cloth below their standard, and nobody refuses cloth that meets it.
3. The yarn I use is exactly the thread counts times the length. None appears or vanishes.
4. An order for one continuous piece is never filled with separate remnants.
5. A sale takes just the yards that were ordered, and I keep the rest. No yard is sold twice.
6. Threading takes days, and everything woven on that warp has its stripes.
7. A command that is refused costs me nothing.
