From a@example.org Wed Mar  3 23:30:00 2004
Subject: Odd parameters
Content-Type: text/plain; name*0*=a; name*=b

Still here.
