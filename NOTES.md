# Notes

## Open questions
- **What makes two engineers "equally free"?** Here, they own or are being offered the same number of open cases that are at least as severe as the one on offer. A freer engineer wins even over one who knows the case.
- **Which cases can sleep?** Here, never an urgent one. A normal one sleeps if its owner is back within 72 hours, and before the case is due.
- **Must a receiver read everything before accepting?** Here, no, so that an urgent case gets an owner on duty at once. Accepting acknowledges nothing.

## Rules that must always hold
1. A case that I've claimed is mine alone, until the person it's offered to accepts it.
2. An urgent case whose owner is off duty is always flagged.
3. A handover shows me every entry that I haven't acknowledged, and no others.
4. Among equally free engineers, a case goes to the one with the least catching up to do.
5. An urgent case is never left to sleep.
6. A finding is never lost or altered, and nobody acknowledges one for me.
7. The coverage report shows every moment when nobody is on duty, and no others.
