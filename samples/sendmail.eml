Return-Path: <MAILER-DAEMON>
Date: Tue, 3 Mar 2026 08:15:02 -0500 (EST)
From: Mail Delivery Subsystem <MAILER-DAEMON@relay.example>
Message-Id: <202603031315.623DF2kq004711@relay.example>
To: <news-bounces@lists.example>
MIME-Version: 1.0
Content-Type: multipart/report; report-type=delivery-status;
	boundary="623DF2kq004711.1772543702/relay.example"
Subject: Warning: could not send message for past 4 hours
Auto-Submitted: auto-generated (warning-timeout)

This is a MIME-encapsulated message

--623DF2kq004711.1772543702/relay.example

    **********************************************
    **      THIS IS A WARNING MESSAGE ONLY      **
    **********************************************

   ----- Transcript of session follows -----
<cy@example.org>... Deferred: 452 4.2.2 Mailbox full

--623DF2kq004711.1772543702/relay.example
Content-Type: message/delivery-status

Reporting-MTA: dns; relay.example
Received-From-MTA: DNS; lists.example
Arrival-Date: Tue, 3 Mar 2026 04:00:11 -0500 (EST)

Final-Recipient: RFC822; cy@example.org
X-Actual-Recipient: RFC822; cy@store.example.org
Action: delayed
Status: 4.2.2
Remote-MTA: DNS; mx.example.org
Diagnostic-Code: SMTP; 452 4.2.2 Mailbox full
Last-Attempt-Date: Tue, 3 Mar 2026 08:14:59 -0500 (EST)
Will-Retry-Until: Sun, 8 Mar 2026 04:00:11 -0500 (EST)

Final-Recipient: RFC822; di@example.org
Action: relayed (to non-DSN-aware mailer)
Status: 2.0.0
Remote-MTA: DNS; mx.example.org
Diagnostic-Code: SMTP; 250 OK
Last-Attempt-Date: Tue, 3 Mar 2026 04:00:12 -0500 (EST)

--623DF2kq004711.1772543702/relay.example
Content-Type: text/rfc822-headers

Date: Tue, 3 Mar 2026 09:00:00 +0000
Message-ID: <march-news@lists.example>
Content-Type: multipart/alternative; boundary="news"

--623DF2kq004711.1772543702/relay.example--
