Subject: Received

Hello.
