From bo@shop.example Tue Jan  5 10:00:00 2027
From: Bo <bo@shop.example>
Date: Mon, 4 Jan 2027 08:00:00 +0000
Subject: Re: ECN 101: clear the bracket
Message-ID: <101b@shop.example>
In-Reply-To: <101@shop.example>

Ground has to stay on the bottom rail. (My laptop's clock is behind again.)

Reroute GROUND: J1 P1 J2

Ann wrote:
> Reroute POWER: J1 P2 J2
> Reroute GROUND: J1 P2 J2

From ann@shop.example Mon Jan  4 09:00:00 2027
From: Ann <ann@shop.example>
Date: Mon, 4 Jan 2027 09:00:00 +0000
Subject: ECN 101: clear the bracket
Message-ID: <101@shop.example>

The new bracket sits close to P1.

Reroute POWER: J1 P2 J2
Reroute GROUND: J1 P2 J2

From cy@shop.example Wed Jan  6 09:00:00 2027
From: Cy <cy@shop.example>
Date: Wed, 6 Jan 2027 10:00:00 +0100
Subject: ECN 102: bundle through P3
Message-ID: <102@shop.example>

Reroute SENSE: J1 P3 J2
Reroute POWER: J1 P3 J2

From ann@shop.example Wed Jan  6 11:00:00 2027
From: Ann <ann@shop.example>
Date: Wed, 6 Jan 2027 11:00:00 +0000
Subject: Re: ECN 102: bundle through P3
Message-ID: <102b@shop.example>
In-Reply-To: <102@shop.example>

Won't that leave slack in the power wire?

