Subject: Sent

Hi.
