# Notes

## Open questions
- **What does a path lose when it crosses several barriers?** SPEC.md doesn't say. Here it loses the
  largest of their losses in each band, and not their sum. A sum would count a bent wall twice at
  its corner, and would promise more quiet than two walls in a row give.
- **Which single number is "the level"?** Here it's the A-weighted total of the eight bands, dB(A),
  as in most noise ordinances. The bands are entered unweighted.

## Rules that must always hold
1. Sources together are never quieter than the loudest of them alone.
2. Sources together are never louder than the loudest plus 10 log10 of their number. Two equal
   sources make 3 dB more, and not twice the decibels.
3. Adding a barrier never raises the level anywhere.
4. A path crosses a barrier, or doesn't, whichever end it's traced from.
5. A louder cell is never in a lower band of the map.
6. Sound never leaks through the joint where two barriers meet.
