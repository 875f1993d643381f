# Notes

## Open questions
- **Which friction?** The spec only says "a friction level". It's taken to be the coefficient of
  sliding friction for a bead on a wire, so bends cost energy too. Many school books leave bends
  out, and their times for a curved track are a little shorter.
- **Is the challenger ranked?** It isn't an entry, so it has no rank, and the best student is first.
- **What's a legal entry?** One whose track touches no obstacle. An illegal one is still timed and
  drawn, but has no rank, and the challenger doesn't have to beat it.

## Rules that must always hold
1. No bead climbs higher than its energy allows.
2. A bead that stalls gets no finishing time.
3. The challenger's track joins the start to the finish, and avoids every obstacle.
4. The challenger is never slower than the best legal entry.
5. Entries with equal rounded times share a rank, and a quicker one is never ranked behind.
6. The times are those that a real bead would take, and the picture shows the race that was timed.
