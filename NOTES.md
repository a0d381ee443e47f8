# Notes

## Open questions
- **Which scheduler?** The spec names none. This reads Slurm's `#SBATCH` lines and `sacct` output.
- **How much is too little history, and how recent is recent?** Fewer than 3 runs, and 30 days.
  Both are options.
- **Does a run ever get too old to count?** No. Every run in the history sets a floor, so an old
  outlier holds a request up until it's left out of the export.
- **Should a killed job raise a request when there's too little history?** No: "no change" wins.
- **May a coarse unit be swapped for a finer one?** No: "the author's own units" wins, so
  `--mem=1T` is never trimmed.

## Rules that must always hold
1. My request is never set below the peak of a comparable run that succeeded.
2. A resource that I recently ran out of is never reduced.
3. My request is never set to an amount at which a comparable run was killed, or to less.
4. With too little history, my script doesn't change.
5. My commands stay exactly as I wrote them, and my requests stay in my units.
6. A script that was changed fits the queue that it's in.
7. My script is never left half written.
