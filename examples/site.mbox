From ann@site.example Mon Jan  4 09:00:00 2027
From: Ann Lee <ann@site.example>
Date: Mon, 4 Jan 2027 09:00:00 +0000
Message-ID: <1@site.example>
Subject: First measure

Morning. Figures from the ground floor:

CONC-010 12.5 m3 rev 1 base 0
CONC-020 4.25 m3 rev 1 base 0
CONC-030 860 kg rev 1 base 0
JOIN-100 14 nr rev 1 base 0

From bob@site.example Tue Jan  5 11:30:00 2027
From: Bob Ng <bob@site.example>
Date: Tue, 5 Jan 2027 11:30:00 +0000
Message-ID: <2@site.example>
Subject: Re: First measure
MIME-Version: 1.0
Content-Type: multipart/alternative; boundary="part"

--part
Content-Type: text/plain; charset=utf-8
Content-Transfer-Encoding: quoted-printable

The slab is thicker at the lift pit.

> CONC-010 12.5 m3 rev 1 base 0
CONC-010 13.125 m=C2=B3 rev 2 base 1
--part
Content-Type: text/html; charset=utf-8

<p>The slab is thicker at the lift pit.</p>
<p>CONC-010 13.125 m&sup3; rev 2 base 1</p>
--part--

From cy@site.example Wed Jan  6 16:45:00 2027
From: Cy Okoro <cy@site.example>
Date: Wed, 6 Jan 2027 16:45:00 +0000
Message-ID: <3@site.example>
Subject: Slab and doors

CONC-010 12.9 m3 rev 2 base 1
JOIN-100 16 nr rev 2 base 1

