// Compares the copies of a lost letter, by the lines that each keeps above its answers.
