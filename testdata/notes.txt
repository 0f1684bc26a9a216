A shopping list, and not a mailbox.
