Subject: Unread

Hello again.
