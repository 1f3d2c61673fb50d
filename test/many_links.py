#!/usr/bin/env python3
"""Checks that a send doesn't get much slower because other links are open.

One node does all the sending. Each plan is timed against the same sends with no other links, plus
the same links with no sends.
"""
import itertools

from harness import IDLE, SENDS, rehearse

BUNDLES = 200_000
SENDER, RECEIVER, *OTHERS = [f"sat{number:03}" for number in range(200)]


def time_sends(count, to, lines, timeout=None):
    """Returns the report, and the seconds that it took."""
    nodes = [f"node {SENDER} {SENDS} {count} {to}", f"node {RECEIVER} {SENDS} 0 {to}"]
    nodes += [f"node {name} {IDLE}" for name in OTHERS]
    return rehearse(nodes + lines, timeout=timeout)


def expect_as_quick(to, used, lines):
    """`used` has those of the plan's lines that matter to the sends."""
    expected, sending_time = time_sends(BUNDLES, to, used)
    _, idle_time = time_sends(0, to, lines)
    report, _ = time_sends(BUNDLES, to, lines, timeout=4 * (sending_time + idle_time))
    assert report == expected


def contact(one, other):
    return f"contact {one} {other} from 0 to 0 delay 1"


unused = [contact(*pair) for pair in itertools.combinations([SENDER] + OTHERS, 2)]
link = contact(SENDER, RECEIVER)

# The link is open, wherever its contact is listed and whichever way round.
expect_as_quick(RECEIVER, [link], unused + [link])
expect_as_quick(RECEIVER, [link], [contact(RECEIVER, SENDER)] + unused)

# It's closed or full, for each reason that there is. A contact that's unused keeps the last tick.
for to, lines in [(RECEIVER, []), ("nowhere", []), (SENDER, []),
                  (RECEIVER, [f"contact {SENDER} {RECEIVER} from 1 to 1 delay 1"]),
                  (RECEIVER, [link, f"offline {RECEIVER} from 0 to 0"]),
                  (RECEIVER, [f"{link} rate 1"])]:
    expect_as_quick(to, unused[-1:] + lines, unused + lines)
