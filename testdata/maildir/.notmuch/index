An index, and not mail.
