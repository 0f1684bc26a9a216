peg.o'hara@example.org Aunt Peg
ann@example.org Ann
