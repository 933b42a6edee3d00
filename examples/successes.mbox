From MAILER-DAEMON Mon Mar  9 09:00:00 2026
From: MAILER-DAEMON@lists.example
Date: Mon, 9 Mar 2026 09:00:00 +0000
Message-ID: <s1@lists.example>
Subject: Delivery status
Content-Type: multipart/report; report-type=delivery-status; boundary=part

--part
Content-Type: text/plain

This is a report on your message.

--part
Content-Type: message/delivery-status

Reporting-MTA: dns; lists.example

Final-Recipient: rfc822; bob@example.com
Action: delivered
Status: 2.0.0

--part--

