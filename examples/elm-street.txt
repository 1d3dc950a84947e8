# Both of Ann's searches fit the house. It starts out too dear for Bo.
save s1 ann 200000-320000 Oakfield
save s2 ann 280000- Oakfield
save s3 bo -290000 Oakfield
list L1 300000 14 Elm Street, Oakfield
reprice L1 290000

# The price goes up, and the next cut doesn't beat what they were told.
reprice L1 310000
reprice L1 295000

# Another agent lists it at the same price, and then lower than ever.
withdraw L1
list L2 295000 14 ELM ST., OAKFIELD
withdraw L2
drop s3
list L3 275000 14 Elm St, Oakfield
