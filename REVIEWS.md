# Reviews
Bugs 1, 2, 3, 5 and 6 have since been fixed. The owner has also decided that a rename that's `timed
out` never leaves the new name, so it still waits out the outage of its old name's server.

## 2027-01-08, after `--timeout`
I ran 106,000 random traces through the built program, on 1 to 12 servers, with every kind of fault,
and with and without a cost and a timeout. None panicked, hung, lost or doubled a name, left a name
that a rename's answer ruled out, exceeded a grant, timed out early or miscounted its waits. In
8,600 traces of competing renames and lists, nobody waited over 222 ms. I also tried odd names and
line ends, empty files, the largest numbers, bad options, a full disk, large folders and long lines.

### Bugs, worst first
**1. A rename that has timed out goes on failing other clients' renames.** With `--timeout 3000
--log`:

    tree        trace
    /a/         0 cy rename /b/f /a/f
    /b/ on 1    14 crash 1 for 60000
    /b/f        100 ann rename /a /z
    /g          5000 bo rename /g /a/g
                50000 di rename /g /a/g

- Right: bo gets `ok`, and di `missing`, as they do if ann's line is left out. They need only server
  0, which is up. That server told ann `timed out` at 3106, before either began, so her rename is
  over and can never happen. NOTES.md lets a timed-out rename keep its place in a line, but only a
  create or a list in a queue.
- Seen: bo times out at 8006, and di at 53005. So the count of what an outage fails, which is what
  `--timeout` is for, is too high.

**2. Listing a large folder takes minutes, or gigabytes, even if no listing is printed.** The tree
has 100,000 files, `/spool/message-000000.eml` and so on, and there are no options.

- Right: about 0.2 s and 80 MB for either trace below. That's what they take, with the same summary,
  if the files are in another folder.
- Seen: 64 clients that each do `0 cN list /spool 500 times` take 129 s. 1,000 clients that each
  list it once at time 0 take 3 GB, and 200 take 0.6 GB.

**3. With a limit of 60 ms or less, renames fail for as long as their target's former owner is
down.** With `--timeout 50 --log`:

    tree        trace
    /x/ on 1    0 p list /x 100 times
    /y/ on 1    0 q list /y 100 times
    /s/ on 2    5000 crash 1 for 60000
    /s/f        7000 ann list /y 3 times
                8000 ann rename /s/f /y/f 1000 times

- Right: one of the first few renames is `ok`. Server 1 exported /y/ to server 0 at 232, so rule 9
  applies, and NOTES.md says that no operation needs the former owner. Without the crash, the first
  is `ok` in 33 ms. Ann's lists get through at the second try.
- Seen: all 1,000 time out, from 8055 to 63296. With `--timeout 60`, none succeeds until server 1 is
  back.

**4. A rename can time out more than 10 ms late, though its old name's server is in reach.** With
`--timeout 50 --log`:

    tree        trace
    /x/ on 1    0 p list /x 100 times
    /y/ on 1    0 q list /y 100 times
    /y/f        5000 crash 1 for 60000
                8000 ann rename /y/f /y/g

- Right: an answer by 8060, as README.md and NOTES.md promise. Server 0 has had /y/ since 232.
- Seen: `timed out` at 8093. Random traces with no faults at all were up to 47 ms late, with limits
  up to 120 ms.

### For the owner to decide
- **A rename waits out the outage of its old name's server, whatever the limit** (the open question
  in NOTES.md). With `/a/ on 1`, `0 crash 1 for 60000`, `10 ann rename /a/f /a/g` and `--timeout
  3000`, ann gives up at 70645, and her later operations wait behind it. Your ticket complains of
  just such a wait.
- **A list that has timed out blocks renames into its folder.** In bug 1, crash at 18 and make ann's
  line `100 ann list /a`. Bo and di time out, and without her line they don't. NOTES.md allows this,
  but it too raises the count.
- **A create that has timed out can still make its entry,** as README.md says. I saw it in a line.
- **A slow network stops renames across servers, though no server is down.** With `/a/ on 1`,
  `/a/b/ on 2` and `0 delay 500 for 3600000`, `rename /f /a/b/g` takes 69 minutes, and a create in
  /a/b takes 1.2 s. Rule 7 promises an answer only once the faults stop.
- **Long lines are slow to simulate.** 10,000 clients that each list their own folder 100 times, at
  `--cost 100 --timeout 3000`, take 65 s. In one folder they take 18 s.

## 2027-01-08, a second review of the same code
I looked where the first review didn't: at what an outage leaves behind, whether load really gets
spread, the printed loads, large exports and many servers. These showed nothing wrong:

- In 20,000 random traces with faults, four writers' answers and listings, and the final files, fit
  one order of their operations. Each run printed just what the build from before `--timeout` does,
  or with no cost, the one from before `--cost`. Neither `--log` nor a limit of 10^12 changed a run.
- In 20,000 traces of lists and creates, `load` and `branch` never differed from a plain model.
- Names with `#`, emoji or unusual spaces, a tree reached through a link, files that are cut short
  or swapped, a million files, a path of 3,000 names, and 3,000 clients after one name.
- 562 exports of branches with 100,000 files each add 10 s to a run.

### Bugs, worst first
The numbers go on from the first review's.

**5. Operations that begin well after an outage has ended still time out.** With `--timeout 3000
--log`:

    tree        trace
    /a/         0 cy rename /b/f /a/f
    /b/ on 1    18 isolate 1 for 600000
    /b/f        630000 bo list /a 20 times

- Right: 20 times `ok f`, in under a second. Cy was told `ok` at 20, and the only fault ended 30 s
  before bo began. Nothing is frozen, and no server is down. README.md's warning about slow retries
  describes a client that has waited through the outage, which bo hasn't.
- Seen: 14 lists time out, the last 72 s after the outage. So the count of what an outage fails is
  too high. A crash does the same. With no limit and a crash of an hour, a list that begins a second
  after the restart takes 336 s.
- It isn't rare. With 16 clients renaming out of a server when it crashed, a list 30 s after the
  restart timed out in 49 runs of 50.

**6. During a peer's outage, a server freezes the same busy branch again and again, and exports no
other.** With `--timeout 150 --log`:

    tree        trace
    /t/ on 2    0 cy rename /t/f /a/old/f
    /t/f        21 crash 2 for 600000
    /a/old/     1000 p list /a 10000 times
    /b/         1000 q list /a 10000 times
    /c/         1000 r list /b 10000 times
    /d/         1000 s list /c 10000 times
                1000 t list /d 10000 times

- Right: server 0 soon hands some of its load to the idle server 1, as SPEC.md asks. NOTES.md lets
  a long rename hold back its own branch, but none touches /b/, /c/ or /d/. No list needs server 2.
  Without cy's line, there's an export at 1238 and nothing times out.
- Seen: server 0 gives up exporting /a/ 87 times, 174 lists time out, and nothing moves until
  123031. With `--cost 10`, no limit and the crash at 30, it gives up 328 times, and the lists end
  at 508 s, against 286 s without cy's line.

**7. An idle server is given no load while a third server is down.** The tree is `/a/ on 1`, `/x/`,
`/y/` and `/z/`. With `--cost 20 --log`:

    0 cN list /a               (for N from 0 to 299)
    0 ed list /
    222 crash 1 for 600000
    20000 x list /x 5000 times
    20000 y list /y 5000 times
    20000 z list /z 5000 times

- Right: server 0 exports a folder to server 2, which is up, has no entry and has no load. That
  happens by 20500 if the crash is at 218, and the lists then end at 213 s.
- Seen: no export at all, though server 0 works without a break for five minutes. The lists end at
  320 s, so the run wrongly says that a spare server doesn't help.

### For the owner to decide
- **A create that timed out can lie dormant, and then happen an hour later because of an export.**
  NOTES.md says "long after", but here all lines are empty in between, so no wait makes it safe to
  take the create as failed. Use `/a/`, `/b/`, `/c/` and `/d/` with `--servers 2 --cost 2 --timeout
  150`, and bug 6's five clients listing 4 times at 0 and 30 times at 3600000. Add `224 crash 1 for
  1000` and `240 ann create /a/f`. Ann times out at 390. A list of /a at 3500000 is empty, and one
  at 3700000 has `f`.
- **A rename within one folder can move the file to another folder.** With `/a/ on 1` and `/a/f`,
  run `0 crash 1 for 5000`, `10 ann rename /a/f /a/g`, `100 bo rename /a /old` and `100 bo create
  /a/`. Ann gets `ok`, /old/ is empty, and her file is in bo's new /a/. No order of the three
  operations gives that. NOTES.md allows it, since the two paths are read at different times.
- **A thousand busy servers take minutes, even with even loads and no cost.** With `/home/uN/ on N`
  and `0 cN list /home/uN 500 times` for N below 1,000, a run of 9 simulated seconds and no export
  takes 80 to 110 s. Spread over 100 servers, it takes 1.5 s. README.md names the surveys, but its
  figure is 20 s.
