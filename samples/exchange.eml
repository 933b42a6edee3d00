MIME-Version: 1.0
From: <postmaster@office.example>
To: <news-bounces@lists.example>
Date: Fri, 6 Mar 2026 10:00:03 +0100
 (W. Europe Standard Time)
Content-Type: multipart/report; report-type=delivery-status;
	boundary="7d1c2f0e-52b4-4c8e-9a61-0f3b5d7e9a12"
Content-Language: de-DE
Message-ID:
 <3f9a6c1e-8b2d-4e7f-a5c0-1d2e3f4a5b6c@EX01.office.example>
In-Reply-To: <march-news@lists.example>
Subject: =?utf-8?Q?Unzustellbar:_Neues_im_M=C3=A4rz?=
Auto-Submitted: auto-replied

--7d1c2f0e-52b4-4c8e-9a61-0f3b5d7e9a12
Content-Type: multipart/alternative; differences=Content-Type;
	boundary="b4e8d2a6-1c3f-4a5b-8d7e-6f0a9c1b2d3e"

--b4e8d2a6-1c3f-4a5b-8d7e-6f0a9c1b2d3e
Content-Type: text/plain; charset="iso-8859-1"
Content-Transfer-Encoding: quoted-printable

Der Empf=E4nger wurde nicht gefunden.

--b4e8d2a6-1c3f-4a5b-8d7e-6f0a9c1b2d3e--

--7d1c2f0e-52b4-4c8e-9a61-0f3b5d7e9a12
Content-Type: message/delivery-status

Reporting-MTA: dns;EX01.office.example
Received-From-MTA: dns;lists.example
Arrival-Date: Fri, 6 Mar 2026 09:00:01 +0000

Original-Recipient:
 rfc822;Gus.Long-Surname@office.example
Final-Recipient:
 rfc822;gus@tenant.office.example
Action: failed
Status: 5.1.10
Diagnostic-Code: smtp;550 5.1.10 RESOLVER.ADR.RecipientNotFound; Recipient not
 found by SMTP address lookup
X-Display-Name: =?utf-8?Q?Gus_M=C3=BCller?=


--7d1c2f0e-52b4-4c8e-9a61-0f3b5d7e9a12
Content-Type: message/rfc822

Date: Fri, 6 Mar 2026 09:00:00 +0000
Message-ID: <march-news@lists.example>
Content-Transfer-Encoding: base64

SGVsbG8K

--7d1c2f0e-52b4-4c8e-9a61-0f3b5d7e9a12--
