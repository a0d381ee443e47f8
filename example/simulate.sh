#!/bin/bash
#SBATCH -J simulate -p short
#SBATCH -N 2 -n 16
#SBATCH -t 240
#SBATCH --mem-per-cpu=4000

srun ./simulate input.dat
