From ann@example.org Mon Jan  4 10:00:00 2027
From: Ann Lee <ann@example.org>
Date: Mon, 4 Jan 2027 10:00:00 +0000
Subject: Save the marsh
Message-ID: <1@example.org>

Dear Minister,

I oppose the new road because it would drain the last salt marsh on our
coast.

Please spend the money on trains and buses that everyone can afford.

From renee@example.org Tue Jan  5 08:30:00 2027
From: =?iso-8859-1?Q?Ren=E9e?= Roy
 <renee@example.org>
Date: Tue, 5 Jan 2027 09:30:00 +0100
Subject: Save the marsh
Message-ID: <2@example.org>
Content-Type: text/plain;
 charset=iso-8859-1
Content-Transfer-Encoding: quoted-printable

Dear Minister,

I oppose the new road because it would drain the last salt marsh on our coa=
st.

From 9:00 on 4 January 2027 the survey works have cut off my caf=E9.

Please spend the money on trains and buses
that everyone can afford.

From dee@example.org Wed Jan  6 17:45:00 2027
From: Dee Cole <dee@example.org>
Date: Wed, 6 Jan 2027 17:45:00 +0000
Subject: Lorries
Message-ID: <3@example.org>

>From dawn to dusk the lorries shake my house. Build the road.
