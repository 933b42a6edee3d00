Return-path: <>
X-Failed-Recipients: ed@example.net
Auto-Submitted: auto-replied
From: Mail Delivery System <Mailer-Daemon@mx.example.net>
To: news-bounces@lists.example
References: <march-news@lists.example>
Content-Type: multipart/report; report-type=delivery-status; boundary=1772614800-eximdsn-1804289383
MIME-Version: 1.0
Subject: Mail delivery failed: returning message to sender
Message-Id: <E1vxi7Q-000000004Xy-2abc@mx.example.net>
Date: Wed, 04 Mar 2026 09:00:00 +0000

--1772614800-eximdsn-1804289383
Content-type: text/plain; charset=us-ascii

This message was created automatically by mail delivery software.

  ed@example.net
    host store.example.net [192.0.2.25]

--1772614800-eximdsn-1804289383
Content-type: message/delivery-status

Reporting-MTA: dns; mx.example.net

Action: failed
Final-Recipient: rfc822;ed@example.net
Status: 5.0.0
Remote-MTA: dns; store.example.net
Diagnostic-Code: smtp; 550-This mailbox has been closed.
 550-Action: delivered mail is no longer kept.
 550 Status: closed

--1772614800-eximdsn-1804289383
Content-type: message/rfc822

Date: Wed, 04 Mar 2026 08:59:00 +0000
Message-ID: <march-news@lists.example>
Content-Type: multipart/alternative; boundary="news"

--news
Content-Type: text/plain

The returned message was too long, so it stops in the mid

--1772614800-eximdsn-1804289383--
