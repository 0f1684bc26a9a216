mom@example.org Mom
ann@example.org Ann
bob@example.org
