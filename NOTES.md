# Notes

## Rules that must always hold
1. Once recovery ends, every entry has exactly one responsible server.
2. Exporting a folder leaves separately delegated descendants with their owners.
3. A rename leaves exactly one name, even across servers: the new one if I was told `ok`, and
   otherwise the old one.
4. An export never exceeds the load that its receiver agreed to take.
5. My operation takes effect once, however many servers get it and however often its messages are
   lost or repeated, and no crash undoes it once I have the answer. If it timed out, it takes effect
   at most once.
6. No folder ends up inside itself, cut off from the root.
7. When the faults stop, every operation gets its answer and nothing stays frozen. I don't have to
   wait for other clients to stop working.
8. A folder that I delegated in the tree changes owner only in an export that chose that very
   folder.
9. I never wait out the crash or isolation of a server just because it once owned a folder.
10. With `--cost`, a server never works on two operations at once, and mine takes effect only after
    its full cost has been worked.
11. Sending my request again never costs a server more work, or me my place. Only a crash or its
    folder's export may cause an operation to be worked on again.
12. `--waits` only adds its table.
13. Every operation gets exactly one answer, and none is `timed out` before it has waited the full
    limit.
14. A late answer to an operation that I gave up is never taken for the answer to my next.
15. How long an outage lasted doesn't decide how long I wait, if I begin after it.
16. A rename that has timed out keeps no turn ahead of mine.
17. A stuck rename never keeps a branch that it doesn't touch from being exported.

## Other rules
These are the ones that neither SPEC.md nor README.md gives. README.md explains the terms.

### Names and paths
- A name can't be `.` or `..`, or have a control character or a mark that changes the direction of
  text. That goes for clients' names too.
- A slash at the end of a path makes no difference to a list or a rename.
- A rename never replaces an entry. It's refused with `exists`, even if the two paths are the same.
- An operation acts on the folder that its path led to when the client looked it up, even if that
  folder is renamed meanwhile.

### Owners and exports
- A renamed folder keeps its owner, and a new folder has its parent's.
- A folder whose line in the tree says `on N` stays delegated while its parent has the same owner,
  and through exports, crashes and renames. A new folder under its old name isn't delegated. Any
  other folder counts as delegated only while its owner isn't its parent's. An export from above
  leaves a delegated folder behind with all that's below it, and doesn't count their load. If the
  folder itself is chosen, the log names it.
- A server exports only if its load is at least 10, and over a quarter above the average of itself
  and the peers that answer. After a freeze that it gives up, it doesn't try again for a second.
- A folder is never split, and takes its undelegated subfolders with it. So one busy folder that
  has over half of the difference in load stays where it is. So does a branch with under 0.5.
- Once an export is over at both ends, no operation needs the former owner to reach those folders,
  and none is answered from an old copy. With no other fault, former owners add at most 500 ms for
  each folder on an operation's paths, and time out a repeated one at most once for each. That's
  because a client that timed out at a folder asks all servers for it until one answers in time,
  and a rename that times out on its target path has its server ask them for the next rename.

### Load
- A create, a list or a rename counts once in its folder, even if that folder refuses it. A rename
  that succeeds counts in its target folder too, so twice if that's the same one. One that timed out
  counts like a refusal, unless it was never worked on, its folder was frozen or it was dropped as a
  create that timed out is. Looking up the names on a path isn't counted.
- Counts fade by an eighth every 200 ms. They move with an export, and a crash loses them.
- Just after each fading, each operation in line counts once more in its folder, unless that's
  frozen. That comes first in its millisecond, so it counts one whose work ends then, and not one
  that arrives then.
- The run ends as soon as the trace is over, every fault has ended, every delayed packet has arrived
  and nothing is half done. The printed loads are those at that moment, so a long delay fades them.

### Lines, with `--cost`
- An operation joins the line even if its folder is frozen. A rename's folder is that of its old
  name.
- An operation's age counts from when the client first sent that request, after its lookups. Of two
  as old, the server takes the client that the trace names first. An older one that arrives doesn't
  interrupt the work in hand.
- An operation leaves the line when its work ends, and only then is carried out, is refused or waits
  for something else, none of which takes server time. If its folder is frozen and then thaws, it
  goes on when its client next asks.
- A crash loses the line, the work in hand, and the work on operations that have no outcome yet.
- When an export commits, its folders' operations leave the sender's line, and are sent on to the
  new owner with their ages. So are those that were worked on and still wait. Each costs the new
  owner in full. If that packet is lost, they join its line when their clients next ask.

### Waiting and turns
- An operation waits, and fails only by `--timeout`, while its folder is frozen or a server that it
  needs is down. It also waits for renames that use its name, and a list waits for renames into its
  folder.
- Operations that wait for a rename take turns: lookups, creates and lists go first, and then
  renames, oldest first. A later rename can't pass them, even while they wait for a server that's
  down. A rename that's blocked on its target path by an earlier one, or that waits 100 ms for a
  reserved name, starts again with the same age. A freeze or a crash loses the queue, and they join
  it again when they next ask.
- A rename that began before a freeze may go on through or into the frozen folders, and only waits
  while they're being sent, or if it's stuck. One that began later has to start again. A rename
  begins when its client first sends it, however long it then stands in line.
- A rename counts as stuck once it has had to start again after 100 ms without an answer, and from
  then on it waits outside a freeze. It also counts as stuck wherever it has held a name on its
  target path for some 600 ms, or through a crash. Until it's over, a server passes over the
  branches in which it holds a name, old or new or on the way, and chooses among the others as
  usual. So once it has been stuck for a second on a server that's out of reach, no new freeze is
  given up because of it.

### Timeouts
- A create or a list that timed out keeps its place in a queue as it does in a line, and goes along
  with an export. It's dropped if the same client's later operation has had an outcome in that
  folder.
- At a rename's limit, its client asks again at once, and its retries start again from 20 ms. The
  old name's server then answers at once, even from a line or a frozen folder. That answer is `ok`
  if the rename committed, and otherwise `timed out`, even if it was refused.
- A rename that's in line at its limit is worked on, to no effect. A request for one that's past its
  limit doesn't join the line.
- A rename's turn ends at its limit, even if its client hears `timed out` later. Renames that gave
  way to it go on when they next ask.
