# A start for a table: these entries make a chain of two cells flash at tick 2.
|G. -> A, G.| -> A
|AA -> *, AA| -> *
