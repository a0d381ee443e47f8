#!/bin/bash
#SBATCH --job-name=align
#SBATCH --partition=long
#SBATCH --cpus-per-task=8
#SBATCH --time=5-00:00:00  # copied from Sam
#SBATCH --mem=120G

bwa mem -t 8 ref.fa reads.fq > aligned.sam
