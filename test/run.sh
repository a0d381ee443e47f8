#!/bin/sh
# Runs the built program, $PROGRAM, on the example's files. It starts in an empty folder.
set -e

example=$(dirname "$0")/../example
cp "$example"/* .
jobtrim() { "$PROGRAM" --history history.txt --queues queues.csv --today 2027-01-07 "$@"; }

jobtrim --dry-run align.sh simulate.sh > out
grep -qx 'align.sh: would change' out
cmp align.sh "$example/align.sh"

# A script keeps its permissions, and a link to one stays a link.
chmod 750 align.sh
ln -s simulate.sh link.sh
jobtrim align.sh link.sh > out
[ "$(ls -l align.sh | cut -c 1-10)" = -rwxr-x--- ]
[ -L link.sh ]

diff - align.sh <<'END'
#!/bin/bash
#SBATCH --job-name=align
#SBATCH --partition=short
#SBATCH --cpus-per-task=8
#SBATCH --time=0-03:15:00  # copied from Sam
#SBATCH --mem=14G
# jobtrim: time 5-00:00:00 -> 0-03:15:00: 3 successful runs, peak 02:41:37 (job 4138)
# jobtrim: memory 120G -> 14G: 3 successful runs, peak 11.2G (job 4138)
# jobtrim: queue long -> short: the best fit for these requests

bwa mem -t 8 ref.fa reads.fq > aligned.sam
END
grep -qx '#SBATCH -J simulate -p normal' simulate.sh
grep -qx '#SBATCH -t 360' simulate.sh
grep -qx '#SBATCH --mem-per-cpu=1800' simulate.sh

# The history can come straight from another program.
cat history.txt | "$PROGRAM" --history /dev/stdin --queues queues.csv align.sh > out
grep -qx 'align.sh: no change' out

# So can a script, in a dry run, even if it has no job name.
grep -v job-name align.sh | jobtrim --dry-run /dev/stdin > out
grep -qx '/dev/stdin: no change' out

# A script with no job name is refused, under each name, if a link gives it a second one.
grep -v job-name "$example/align.sh" > align
cp align before
ln -s align simulate
status=0
jobtrim align simulate > out 2> errors || status=$?
[ "$status" = 1 ]
[ "$(grep -c -e --job-name errors)" = 2 ]
cmp align before
