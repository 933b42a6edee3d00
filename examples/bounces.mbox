From MAILER-DAEMON Mon Mar  2 09:00:00 2026
From: MAILER-DAEMON@lists.example
Date: Mon, 2 Mar 2026 09:00:00 +0000
Message-ID: <b1@lists.example>
Subject: Delivery status
Content-Type: multipart/report; report-type=delivery-status; boundary=part

--part
Content-Type: text/plain

This is a report on your message.

--part
Content-Type: message/delivery-status

Reporting-MTA: dns; lists.example

Final-Recipient: rfc822; ann@example.com
Action: failed
Status: 5.1.1

Final-Recipient: rfc822; bob@example.com
Action: failed
Status: 4.2.2

--part--

From MAILER-DAEMON Mon Mar  9 09:00:00 2026
From: MAILER-DAEMON@lists.example
Date: Mon, 9 Mar 2026 09:00:00 +0000
Message-ID: <b2@lists.example>
Subject: Delivery status
Content-Type: multipart/report; report-type=delivery-status; boundary=part

--part
Content-Type: text/plain

This is a report on your message.

--part
Content-Type: message/delivery-status

Reporting-MTA: dns; lists.example

Final-Recipient: rfc822; ann@example.com
Action: failed
Status: 5.1.1

--part--

From MAILER-DAEMON Mon Mar 16 09:00:00 2026
From: MAILER-DAEMON@lists.example
Date: Mon, 16 Mar 2026 09:00:00 +0000
Message-ID: <b3@lists.example>
Subject: Delivery status
Content-Type: multipart/report; report-type=delivery-status; boundary=part

--part
Content-Type: text/plain

This is a report on your message.

--part
Content-Type: message/delivery-status

Reporting-MTA: dns; lists.example

Final-Recipient: rfc822; ann@example.com
Action: failed
Status: 5.1.1

--part--

