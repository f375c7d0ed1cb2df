
340546375 11415 18 2 4840
