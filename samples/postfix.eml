Return-Path: <>
Received: by lists.example (Postfix)
	id 4B7Qx21ZtRz9sWC; Mon,  2 Mar 2026 10:00:05 +0100 (CET)
Date: Mon,  2 Mar 2026 10:00:05 +0100 (CET)
From: Mail Delivery System <MAILER-DAEMON@lists.example>
Subject: Undelivered Mail Returned to Sender
To: news-bounces@lists.example
Auto-Submitted: auto-replied
MIME-Version: 1.0
Content-Type: multipart/report; report-type=delivery-status;
	boundary="4B7Qx16mPLz9sVq.1772442005/lists.example"
Message-Id: <20260302090005.4B7Qx21ZtRz9sWC@lists.example>

This is a MIME-encapsulated message.

--4B7Qx16mPLz9sVq.1772442005/lists.example
Content-Description: Notification
Content-Type: text/plain; charset=us-ascii

This is the mail system at host lists.example.

Your message could not be delivered to one or more recipients.

<ann@home.example> (expanded from <Ann@example.com>): host
    mx.home.example[192.0.2.7] said: 550 5.1.1 No such user

--4B7Qx16mPLz9sVq.1772442005/lists.example
Content-Description: Delivery report
Content-Type: message/delivery-status

Reporting-MTA: dns; lists.example
X-Postfix-Queue-ID: 4B7Qx16mPLz9sVq
X-Postfix-Sender: rfc822; news-bounces@lists.example
Arrival-Date: Wed, 25 Feb 2026 10:00:01 +0100 (CET)

Final-Recipient: rfc822; ann@home.example
Original-Recipient: rfc822;Ann@example.com
Action: failed
Status: 5.1.1
Remote-MTA: dns; mx.home.example
Diagnostic-Code: smtp; 550-5.1.1 The account that you tried to reach does not
    exist. Please check the address for typos. 550 5.1.1
    https://help.home.example/?p=NoSuchUser (in reply to RCPT TO command)

Final-Recipient: rfc822; bob@example.com
Original-Recipient: rfc822;bob@example.com
Action: failed
Status: 4.4.1
Diagnostic-Code: X-Postfix; connect to mx.example.com[192.0.2.9]:25: Connection
    timed out

--4B7Qx16mPLz9sVq.1772442005/lists.example
Content-Description: Undelivered Message
Content-Type: message/rfc822

Return-Path: <news-bounces@lists.example>
Date: Wed, 25 Feb 2026 10:00:00 +0100
Message-ID: <march-news@lists.example>
To: news@lists.example
Subject: How to read a bounce
MIME-Version: 1.0
Content-Type: multipart/mixed; boundary="news"

--news
Content-Type: text/plain

From time to time you'll get a report like the one that's attached.

--news
Content-Type: message/delivery-status

Final-Recipient: rfc822; decoy@example.com
Action: failed
Status: 5.1.1

--news--

--4B7Qx16mPLz9sVq.1772442005/lists.example--
