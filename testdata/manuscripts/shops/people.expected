$ untangle m.mbox --people
ann@example.org Ann Reed # 7 messages, 2003-2004
mom@example.org Margaret Hale # 2 messages, 2004
news@shop.example Seed Shop # 2 messages, 2003-2004
office@pipes.example Pipe Works # 2 messages, 2004
bob@example.org # 1 message, 2003
mhale41@old.example MHale41 # 1 message, 2003
rose@example.net # 1 message, 2003
supermom@example.org Prize Desk # 1 message
