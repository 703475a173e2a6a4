# Notes

## Open questions
- **Who may start a class?** The spec names no accounts, so anyone who can reach the port may.

## Rules that must always hold
1. The rooms together never receive more than the link's budget for an interval.
2. No room gets an upgrade while another lacks the basic version of a segment that is due.
3. A new class is admitted only if everyone's basic versions still fit, to the end of every lesson.
4. The worst picture in an interval is as good as the link could have made it.
5. Sending ahead uses only spare bytes, so it never makes a segment that is due look worse.
6. A room gets its segments in order, and never bytes from a file that fails its checksum.
