From ann@example.org Mon Jan  4 10:00:00 2027
Delivered-To: minister@example.org
From: Ann Lee <ann@example.org>
Date: Mon, 4 Jan 2027 10:00:00 +0000
Subject: Save the marsh
Message-ID: <1@example.org>

Dear Minister,

I oppose the new road because it would drain the last salt marsh on our
coast.

Please spend the money on trains and buses that everyone can afford.

From bob@example.org Thu Jan  7 12:00:00 2027
From: Bob Tan <bob@example.org>
Date: Thu, 7 Jan 2027 12:00:00 +0000
Subject: Save the marsh
Message-ID: <4@example.org>
Content-Transfer-Encoding: base64

RGVhciBNaW5pc3RlciwKCkkgb3Bwb3NlIHRoZSBuZXcgcm9hZCBiZWNhdXNlIGl0IHdvdWxkIGRy
YWluIHRoZSBsYXN0IHNhbHQgbWFyc2ggb24gb3VyIGNvYXN0LgoKUGxlYXNlIHNwZW5kIHRoZSBt
b25leSBvbiBmZXJyaWVzIGFuZCBidXNlcyB0aGF0IGV2ZXJ5b25lIGNhbiBhZmZvcmQuCg==
