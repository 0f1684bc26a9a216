Subject: Filed

Hello.
