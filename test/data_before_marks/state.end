
3099839085 18552 39 2 5509
