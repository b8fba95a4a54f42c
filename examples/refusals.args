play examples/refusals.txt
