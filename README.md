# subspace
A Stet package that finds groups of records that are tight in only some of their many columns.
