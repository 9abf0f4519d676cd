# catalog

Simulates file catalog servers that hand busy subtrees to quieter peers, while clients create, list
and rename entries, servers crash and packets go astray. Once all of that has settled, it prints the
tree with its owners and loads.

    stet build
    tmp/main examples/office.tree examples/office.trace

    server   load  branch  entry
         0    0.0   204.8  /
         0    0.0   204.8  /work/
         1   51.4    51.7  /work/app/
         1                 /work/app/main.c
         1                 /work/app/manual.md
         1    0.3     0.3  /work/app/vendor/
         1                 /work/app/vendor/png.c
         1                 /work/app/vendor/zlib.c
         0   49.2    49.2  /work/docs/
         2  104.0   104.0  /work/site/
         0    0.0     0.0  /work/site/archive/
         2                 /work/site/index.html

    server   load  entries
         0   49.2        4
         1   51.7        6
         2  104.0        2

    operations: 404 ok, 0 refused
    exports: 2 done, 0 given up
    settled at: 2274 ms

`load` is a fading count of the operations in a folder, which halves in about a second, and `branch`
adds all that's below it. `--log` also prints each answer, export and fault. `--servers N` sets the
number of servers (3, up to 1,000), and `--seed N` gives another run. The exit code is 2 for bad
input, 3 for lost output, and 1 if the final tree breaks a rule, which would be a bug.

## Input
Quotes and `#` comments work as in a shell. A slash at the end of a path marks a folder.

The **tree** has a path on each line, and parents are implied. A folder belongs to its parent's
owner, and the root to server 0, unless its line says otherwise, as in `/work/app/vendor/ on 1`. A
file belongs to its folder's owner.

Each line of the **trace** begins with a time. Times and lengths are in milliseconds, up to 10^12.
Each client does its operations one after another, and none before its time.

| Line | Means |
|-|-|
| `0 ann create /a/f` | Client ann makes a file, or with `/a/d/` a folder |
| `0 ann list /a` | She lists a folder |
| `0 ann rename /a/f /b/g` | She gives a file or a folder a new path |
| `0 ann list /a 50 times` | Any operation can be repeated |
| `100 crash 1 for 300` | Server 1 stops, and keeps only its disk |
| `100 isolate 1 for 300` | It can't reach other servers, though clients still reach it |
| `100 drop 20% for 300` | That share of packets is lost |
| `100 duplicate 20% for 300` | That share arrives twice |
| `100 delay 80 for 300` | Packets take up to 80 ms more than the usual 1 to 5 |

The answer is `ok`, `missing`, `exists`, `not a folder` or `into itself`.

## How it works
Exports and renames both use two-phase commit (src/agreement.stet). Each server's rules are in
src/server/, and src/world.stet runs them on a simulated network.

- **Export.** A busy server asks its peers for their loads, and the quietest agrees to take up to
  half of the difference. The sender picks branches that fit, freezes them, waits for their renames
  to end, and sends them. If that takes more than 200 ms, it gives up and thaws them.
- **Rename.** The server with the old name has every name on the target path held by its owner, and
  then commits. So no two renames can put folders inside each other.

## What's proved, and what's tested
**Proved,** of the functions that the servers call:
- The folders found for an export are all those that can be reached from the chosen ones without
  entering another server's folder, and no others. The parcel has exactly those, and giving them up
  changes no other folder.
- A receiver agrees to no more than would make it as busy as the sender, by the loads that it knows.

**Checked on every call,** with a proof that nothing gets past the check:
- Both the sender and the receiver refuse a parcel whose counts add up to more than was agreed.
- A commit or an abort is never reversed, and a promise that has been settled is never made again.

At the end of every run, the command also checks that each entry has one owner and one name, and can
be reached from the root.

**Only tested:** that those parts, with the messages between them, keep the rules in NOTES.md. That
includes one owner for each entry, one name after a rename, each operation taking effect once, and
recovery ending. The tests crash or cut off a server at each millisecond of a rename and an export,
watch every step of random runs, and compare clients' answers with a plain catalog's. How well load
is spread is only tested too.

A crash falls between a server's steps, so torn writes and lost disks aren't simulated. Servers keep
a few bytes for every rename and export for good.
