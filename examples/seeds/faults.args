play examples/seeds/faults.txt --seed 8 --loss 30 --duplicates 30 --jitter 50 --crashes 20
