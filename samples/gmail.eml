Delivered-To: news-bounces@lists.example
Return-Path: <>
Content-Type: multipart/report; boundary="000000000000a1b2c3064c0d5e6f"; report-type=delivery-status
To: news-bounces@lists.example
From: Mail Delivery Subsystem <mailer-daemon@webmail.example>
Subject: Delivery Status Notification (Failure)
In-Reply-To: <march-news@lists.example>
Message-ID: <69a94610.050a0220.1f2e3d.4c5b.GMR@mx.webmail.example>
Date: Thu, 05 Mar 2026 01:00:07 -0800 (PST)

--000000000000a1b2c3064c0d5e6f
Content-Type: multipart/related; boundary="000000000000a1b2d4064c0d5e70"

--000000000000a1b2d4064c0d5e70
Content-Type: multipart/alternative; boundary="000000000000a1b2e5064c0d5e71"

--000000000000a1b2e5064c0d5e71
Content-Type: text/plain; charset="UTF-8"

** Address not found **

--000000000000a1b2e5064c0d5e71
Content-Type: text/html; charset="UTF-8"

<h2>Address not found</h2>

--000000000000a1b2e5064c0d5e71--
--000000000000a1b2d4064c0d5e70
Content-Type: image/png; name="icon.png"
Content-Transfer-Encoding: base64

iVBORw0KGgo=
--000000000000a1b2d4064c0d5e70--
--000000000000a1b2c3064c0d5e6f
Content-Type: message/delivery-status

Reporting-MTA: dns; webmail.example
Arrival-Date: Thu, 05 Mar 2026 01:00:04 -0800 (PST)
X-Original-Message-ID: <march-news@lists.example>

Final-Recipient: rfc822; flo@webmail.example
Action: failed
Status: 5.1.3
Diagnostic-Code: smtp; 553-5.1.3 The account that you tried to reach does not exist. Please try
553-5.1.3 checking the address for typos or spaces. Learn more at
https://help.webmail.example/?p=NoSuchUser
Last-Attempt-Date: Thu, 05 Mar 2026 01:00:06 -0800 (PST)

--000000000000a1b2c3064c0d5e6f
Content-Type: message/rfc822

Date: Thu, 05 Mar 2026 09:00:00 +0000
Message-ID: <march-news@lists.example>

Hello

--000000000000a1b2c3064c0d5e6f--
