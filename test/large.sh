#!/bin/sh
# Trims 100 scripts against a history of 200,000 runs, half of which are tasks of one array job.
set -e

cp "$(dirname "$0")/../example/queues.csv" .
awk -v runs="${RUNS:-200000}" 'BEGIN {
  print "JobID|JobName|User|State|End|Elapsed|Timelimit|ReqTRES|NTasks|NNodes|MaxRSS"
  for (id = 1; id <= runs; id++) {
    name = id % 2 ? 0 : 1 + (id / 2) % 99
    times = "COMPLETED|2027-01-02T12:00:00|" (id == 77777 ? "02:30:00" : "00:10:00")
    print id "|job" name ".sh|ann|" times "|1-00:00:00|cpu=1,mem=64G,node=1||1|"
    print id ".batch|batch||" times "|||1|1|1048576K"
    print id ".extern|extern||" times "|||1|1|1024K"
  }
}' > history.txt

for name in $(seq 0 99); do
  printf '#!/bin/sh\n#SBATCH -t 1440 --mem=64G\nrun\n' > "job$name.sh"
done

"$PROGRAM" --history history.txt --queues queues.csv job*.sh > out
[ "$(grep -c ': changed$' out)" = 100 ]
grep -qx '#SBATCH -t 180 --mem=2G' job0.sh
grep -qx '#SBATCH -t 15 --mem=2G' job99.sh

# A new copy is pointed to all of those runs. With the line that it's given, it's judged by them.
printf '#!/bin/sh\n#SBATCH -t 1440 --mem=64G\nrun\n' > job100.sh
printf '#!/bin/sh\n#JOBTRIM like job*.sh\n#JOBTRIM skip %s\n#SBATCH -t 1440 --mem=64G\nrun\n' \
  "$(seq -s ' ' 70000 80000)" > job101.sh

"$PROGRAM" --history history.txt --queues queues.csv job100.sh job101.sh > out
runs=${RUNS:-200000}
grep -qxF "  hint: \"#JOBTRIM like job*.sh\" would give it $runs successful runs" out
grep -qx "  runs: $runs comparable, $runs of them by other names, 0 set aside" out
grep -qx '#SBATCH -t 180 --mem=2G' job101.sh
