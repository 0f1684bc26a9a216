# The family
ann@example.org Ann # 7 messages, 2003-2004

mom@example.org Mom
mhale41@old.example Mom
BOB@example.org Uncle Bob
