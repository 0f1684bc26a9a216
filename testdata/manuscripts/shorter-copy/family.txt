mom@example.org
ann@example.org
bob@example.org
