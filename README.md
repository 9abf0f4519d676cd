# catalog

A shared file system slows down when everyone works under the same folder. This program simulates
one remedy: the servers that keep its catalog of names hand their busy folders to quieter servers.

You give it a directory tree, and a *trace*, which lists what clients do and what goes wrong.
Clients create, list and rename *entries*, which are files and folders, while servers crash and
packets go astray. Once all of that has settled, the program prints the tree, and says which server
has each entry and how busy it is. So you can see whether more servers would help, and what an
outage would cost.

## A first run
Each entry has one *owner*, the server that's responsible for it. The tree in examples/office.tree
starts on server 0, apart from one folder that's *delegated*, or given an owner of its own:

    # Server 0 has everything, apart from one folder that's already delegated.
    /work/app/main.c
    /work/app/vendor/ on 1
    /work/app/vendor/zlib.c
    /work/docs/draft.md
    /work/site/index.html

In the trace, examples/office.trace, each line begins with a time in milliseconds. Four clients keep
listing folders, while a fifth makes and renames entries:

    # Everyone works under /work.
    0 ann list /work/app 100 times
    0 bo list /work/docs 100 times
    0 cy list /work/site 100 times
    0 di list /work/site 100 times

    # Meanwhile, entries come and go across the boundaries of ownership.
    200 ed create /work/app/vendor/png.c
    400 ed rename /work/docs/draft.md /work/app/manual.md
    600 ed create /work/docs/old/
    600 ed rename /work/docs/old /work/site/archive

    # And things go wrong.
    300 drop 10% for 600
    300 duplicate 10% for 600
    410 crash 2 for 150

To build the program and run it on those files, use these commands in the project's top folder:

    stet build
    tmp/main examples/office.tree examples/office.trace

The second command prints this:

    server   load  branch  entry
         0    0.0   204.8  /
         0    0.0   204.8  /work/
         1   51.4    51.7  /work/app/
         1                 /work/app/main.c
         1                 /work/app/manual.md
         1    0.3     0.3  /work/app/vendor/
         1                 /work/app/vendor/png.c
         1                 /work/app/vendor/zlib.c
         0   49.2    49.2  /work/docs/
         2  104.0   104.0  /work/site/
         0    0.0     0.0  /work/site/archive/
         2                 /work/site/index.html

    server   load  entries
         0   49.2        4
         1   51.7        6
         2  104.0        2

    operations: 404 ok, 0 refused
    exports: 2 done, 0 given up
    settled at: 2274 ms

The first table gives each entry's owner. A folder's *load* is a fading count of the operations in
it, which halves in about a second. A *branch* is a folder with what's below it, and that column
adds up their loads. The second table has each server's totals.

An *export* is the handing of branches from one server to another. Here server 0 exported
/work/site/ to server 2 and /work/app/ to server 1. It still owns /work/site/archive/, since a
renamed folder keeps its owner.

## Options
| Option | What it does |
|-|-|
| `--servers N` | It sets the number of servers, from 1 to 1,000. The default is 3. |
| `--seed N` | It gives another run. The same seed always gives the same run. |
| `--log` | It also prints each answer, export and fault. |
| `--cost MS` | It makes each operation take a server that long. See "Cost and waits". |
| `--waits` | It adds a table of how long operations took. |
| `--timeout MS` | It makes clients give up after that long. See "Timeouts". |

The exit code is 2 for bad input, 3 for lost output (141 for a closed pipe), and 1 if the final tree
breaks a rule, which would be a bug. Without `--log`, a list takes the same time and memory to
simulate however large its folder is.

## Input
Quotes and `#` comments work as in a shell. A slash at the end of a path marks a folder.

The **tree** has a path on each line, and parents are implied. A folder belongs to its parent's
owner, and the root to server 0, unless its line says otherwise, as in `/work/app/vendor/ on 1`. A
folder with such a line is delegated for the whole run, and moves only if an export chooses that
very folder. A file belongs to its folder's owner.

Each line of the **trace** begins with a time. Times and lengths are in milliseconds, up to 10^12.
A client's lines run in order of time, and those with the same time in the file's order. The client
does one operation at a time, and begins none before its time.

| Line | Means |
|-|-|
| `0 ann create /a/f` | Client ann makes a file, or with `/a/d/` a folder |
| `0 ann list /a` | She lists a folder |
| `0 ann rename /a/f /b/g` | She gives a file or a folder a new path |
| `0 ann list /a 50 times` | Any operation can be repeated |
| `100 crash 1 for 300` | Server 1 stops, and keeps only its disk |
| `100 isolate 1 for 300` | It can't reach other servers, though clients still reach it |
| `100 drop 20% for 300` | That share of packets is lost |
| `100 duplicate 20% for 300` | That share arrives twice |
| `100 delay 80 for 300` | Packets take up to 80 ms more than the usual 1 to 5 |

The answer is `ok`, `missing`, `exists`, `not a folder`, `into itself` or `timed out`. The table's
last five lines are *faults*, and an *outage* is a time in which one keeps a server out of reach.

## How it works
Each server follows the rules in src/server/, and src/world.stet runs them on a simulated network.
NOTES.md lists the rules that must always hold, and the finer ones that this page leaves out.

**Operations.** A client *looks up* each name on its path, and then sends a request to the last
folder's owner. It repeats a request until it has the answer. The folder saves a *receipt*, the
outcome of that client's latest request there, so a repeat isn't carried out again.

**Finding a folder.** Clients and servers ask where they last found it, and a former owner sends
them on. After 60 ms they *broadcast*, which sends one packet to all servers, and only the present
owner answers. A timeout that comes sooner leads to a broadcast too. The simulator skips the servers
that would ignore one, so it costs no more with 1,000 of them.

**Agreeing.** Renames and exports can change two servers, so they use two-phase commit
(src/agreement.stet). One server asks another to get ready, and then gives the *verdict*, which is
to commit the change or to abort it. A server that hasn't heard a verdict asks for it less and less
often, and also whenever an operation is waiting for it (src/server/queries.stet). So if an
operation begins after all faults have ended, what they left half done adds at most 500 ms for each
folder on its paths.

**Renames.** The server with the old name asks the owner of each name on the target path to *hold*
it, which keeps it from changing until the verdict. The last of them is *reserved* for the entry.
Only then does the rename commit, so no two renames can put folders inside each other. A rename is
*stuck* if it has been waiting for another server for so long that the server seems out of reach.

**Turns.** An operation that finds a rename in its way waits in a *queue* (src/server/queues.stet).
Its *turn* is its place in the order in which those that wait are served. Renames go last, oldest
first, so later renames can't keep anyone waiting for ever.

**Exports.** A busy server asks the others for their loads. The quietest gives it a *grant*, in
which it agrees to take up to half of the difference, counting its earlier grants as load of its
own. The sender picks branches that fit, and passes over those in which a stuck rename holds a name.
It then *freezes* them, so that creates, lists and new renames there have to wait. Renames that
began before the freeze may finish, unless they're stuck, and then it sends the branches. If that
takes more than 200 ms, it gives the export up and ends the freeze.

## Cost and waits
A server answers any number of requests at once, unless you give `--cost MS`, from 1 to 100. Then
each create, list and rename stands in *line* at its folder's owner, which works on one at a time
for that long, oldest first (src/line.stet and src/server/work.stet). Lookups and messages between
servers are free. Standing in line counts as load, and an export takes its folders' operations
along. A server remembers that it has worked on a request until that has a receipt, so no copy of it
joins the line again.

`--waits` adds a table of how long operations took, with or without a cost. With `--cost 5 --waits`,
the first run has these two tables:

    server   load  entries  served  peak
         0  101.4        4     225     4
         1   47.5        5      96     2
         2   54.3        3      83     1

    wait (ms)  count  median  p99  longest
    create         2      27   27       27
    list         400      24   75      211
    rename         2      79  101      101
    all          404      24   80      211

`served` is how often a server finished work on an operation, and `peak` is its longest line, with
the operation in hand. Both cover the whole run. A crash or an export can have an operation worked
on twice, and one that's refused on the way to its folder isn't worked on at all.

A wait runs from the later of the operation's time and its client's previous answer, until the
client has the answer, even a refusal. `median` and `p99` are the smallest waits that at least 50%
and 99% of the row's don't exceed.

## Timeouts
A client waits for ever, unless you give a limit with `--timeout MS`, from 1 to 10^12. The moment at
which an operation's wait reaches the limit is its *deadline*. Its answer is then `timed out`, and
its client goes on to the next. An answer in that very millisecond is too late. The log and the
waits show a timeout like any other answer, and the summary counts it:

    operations: 7 ok, 1 refused, 2 timed out

An operation that's in line keeps its place, and counts in `served`. **A create that timed out may
still happen,** since no server is told.

**A rename that timed out never happens.** Its request carries its deadline, at which its turn ends,
and no server commits it from then on. A client that has sent one has to hear from the old name's
server whether it committed in time, so the answer can come after the limit. If it did commit, the
answer is `ok`, however late. Hearing that usually takes up to 10 ms, even if the rename is in line
or its target's server is down. The next section has the exceptions.

## Known limits
**Timeouts**
- If the server with a rename's old name is out of reach, its client waits until that server is
  back, whatever the limit.
- With a short limit, a rename whose folder has moved can time out later than the usual 10 ms. In
  one run with `--timeout 50`, it was 43 ms late.
- A create that timed out can happen an hour later, and a list that timed out can still hold up
  renames into its folder.
- A name that a timed-out rename holds on another server stays held until that server can hear the
  verdict.

**Outages and slow networks**
- Retries slow down, so an answer can come well after a long outage ends. A client asks again after
  20 to 40 ms, plus an eighth to a quarter of the time that it has waited. So after an outage of a
  minute, an answer can take 15 s more, and the waits include that. This only affects operations
  that waited through the outage.
- With a cost, any wait in line comes on top of the 500 ms a folder that an outage can add, even
  behind operations that came with an export.
- If an export's sender goes down just before the receiver has heard the verdict, the exported
  folders wait for the sender.
- A server that has agreed to an export may be given no other load while that export's sender is
  down.
- A slow network, such as `delay 500`, can stop a rename across three servers for as long as it
  lasts.

**Renames and exports**
- A rename's two paths are read at different times: the old one when the client looks it up, and the
  new one when the rename commits. So a rename within a folder can move the entry to another folder,
  if somebody renames the first meanwhile and makes a new one under its name.
- Long renames can keep a branch from being exported. One whose target has some 30 names on other
  servers takes longer than a freeze may last.
- With a cost, the operations that come along from the sender's line add load to the receiver later,
  which the grant doesn't limit.

**The simulation**
- A crash falls between a server's steps, so torn writes and lost disks aren't simulated.
- Deadlines rely on the one clock that all simulated machines share.
- Servers keep some tens of bytes for good, for every export and for every name on a rename's target
  path.
- Each request searches the renames that are under way on its server. So 10,000 at the same moment
  take a second to simulate, and 40,000 take half a minute.
- Each busy server asks all the others for their loads five times a second. A run with 1,000 busy
  servers took 79 s to simulate, and longer ones take more.
- With a cost, 10,000 clients that each do one operation in one line take under a second on a few
  servers, and 20 s if their folders spread over 1,000. A million lists in 10,000 folders, at
  `--cost 100 --timeout 3000`, took 49 s.

## What's proved, and what's tested
What's proved holds for every input, since the compiler has checked it. What's tested holds in the
runs that the tests try. `stet prove` checks the proofs, and `stet test --scripts` runs the tests.
The numbers below are those of the rules in NOTES.md.

**Proved of the whole simulation** (src/cluster.stet), for any tree, trace, faults and number of
servers:
- No folder ever has two owners, and no entry two names. No folder or name is lost: when the run
  settles, each is on exactly one server (1, 3).
- An export's receiver gets exactly the folders that the sender gives up, with their names, receipts
  and delegations unchanged since they were packed.
- The servers that a broadcast skips would have done nothing about it.

**Proved of each server** (src/server/), or of the functions that it calls:
- An export takes the chosen folders and those below them, as things stand when it's packed. It
  stops at another server's folder or a delegated one, and takes nothing else (2).
- A delegated folder leaves a server only in an export that reports it as chosen. No folder gains or
  loses a delegation, and one that a client creates has none (8).
- The load that arrives with an export is no more than its receiver granted for it, and a grant
  never changes. The sender packs the folders' true counts, and drops just those (4). Both ends
  check each export against its grant.
- The formula for a grant never makes the receiver the busier of the two.
- A server that has reserved a name, or saved an export's folders, keeps them until the verdict,
  even through a crash. A verdict is final, and an abort changes no folder.
- A rename removes the old name only once the new one is reserved, and saves `ok` in the same step.
  Both names are those in the request (3).
- A server answers a create or a rename only with the outcome that it has saved (part of 5). The
  exception is `timed out`, which a folder's owner may say of a rename that's past its deadline, if
  it has no receipt for that request or a later one.
- No rename commits at or after its deadline (part of 3).
- A request changes no name and begins no rename if its folder has a receipt for it, or for a later
  one of the same client (part of 5).
- No rename gets a name while the first in that name's queue is ahead of it in turn. A server tells
  a rename to start again only for an operation that's ahead of it, or an earlier freeze (part of
  7). That operation may be a lookup or a create that has already timed out. A rename also starts
  again if another server doesn't answer it within 100 ms.
- A rename that's past its deadline is given no name on its target path, and no other is told to
  start again for it (part of 16). Dropping it from a queue drops nobody else.
- With a cost, a server is always at work while its line has an operation, and takes the oldest
  next. Short of a crash, an operation keeps its place until its full cost has been worked or its
  folder has left. Only after that work does the server create the entry, begin the rename or first
  list the folder (10).
- With a cost, a client's request joins the line of its folder's owner, and never has two places.
  It leaves the line as it was if it's a lookup or a rename past its deadline, is in line already,
  is remembered as worked on or has a receipt (part of 11).
- An export takes all of its folders' operations out of the line, and no others.

**Proved of each client** (src/client.stet):
- Each answer uses up one operation, and no operation is used up without one (part of 13).
- No answer is `timed out` without a limit, or with a wait below it (part of 13). The client checks
  this each time that a server says that a rename timed out.
- No request's number is used twice, and a reply with another number changes nothing (part of 14).
- Unless it has sent a rename, a client that's at its limit times out when its timer rings or a
  reply to its request comes. One that has sent a rename never gives it up on its timer alone, and
  always reports an `ok` that it gets (part of 3).

These proofs don't say that a run settles, or that it doesn't stop at a check that fails. Servers
check at run time that a message fits the export or rename that it's about, that they don't already
have a folder that they receive, and that they don't give a verdict twice.

**Checked at the end of every run:** each entry has one owner and one name, and can be reached from
the root (1, 3, 6). It's proved that no other tree passes this check, and that it lists every entry
once, with its real path and owner. That a sound tree passes is only tested.

**Only tested:**
- A rename's new name is in the folder that its target path leads to. It's saved as `ok` only if it
  happened, and the client reports the answer that it was given (3).
- Lookups, listings and a rename's reasons for refusal are right.
- A wait is counted from the right moment (13), and a server's reply has the number of the request
  that it answers (14).
- A rename that timed out leaves the old name, from end to end (3).
- A client gives up right at its limit, or for a rename within 10 ms, except as the known limits
  say.
- A limit that's never reached changes no answer, wait, owner or load.
- Each operation takes effect once (at most once if it timed out), and no crash undoes it (5).
- No folder ends up inside itself (6).
- Once the faults stop, recovery ends. No client is kept waiting by others that go on working, and
  queues are kept in order of turns (7).
- No operation waits out a former owner, and getting past them takes under 500 ms a folder, or with
  a short limit, at most one timeout a folder (9).
- What an outage leaves half done adds at most 500 ms a folder to an operation that begins after it
  (15).
- Nobody stays in a queue behind a rename that has timed out, and a turn's deadline is that of its
  operation (16).
- A rename that has been stuck for a second costs no freeze, and holds back only its own branches,
  and only until it's over (17).
- Without `--log`, lists of a large folder are quick, and the rest of the output is the same.
- Work ends as soon as its cost has passed, and is remembered until the operation has a receipt, so
  only a crash or an export has it done again (11).
- An export's operations reach the new owner, and a request's age is that of its first sending.
- Without `--cost`, servers take no time and have no lines.
- `--waits` only adds its table (12).
- The first tree, its owners, its delegations and the clients' operations are those in the input,
  and the output is right.
- Counts are added and fade as they should, including those for standing in line.
- The right loads are compared and the right branches are chosen, and load gets spread.

The tests crash or cut off a server at each millisecond of a rename and an export. They watch every
step of random runs on one to eight servers, with and without a cost and a timeout, and compare the
answers, the tree, its owners and the lines with short, plain models of them.
