# Reviews

## 2027-01-08, after `--timeout`
I ran 106,000 random traces through the built program, on 1 to 12 servers, with every kind of fault,
and with and without a cost and a timeout. None panicked, hung, lost or doubled a name, left a name
that a rename's answer ruled out, exceeded a grant, timed out early or miscounted its waits. In
8,600 traces of competing renames and lists, nobody waited over 222 ms. I also tried odd names and
line ends, empty files, the largest numbers, bad options, a full disk, large folders and long lines.

### Bugs, worst first
**1. A rename that has timed out goes on failing other clients' renames.** With `--timeout 3000
--log`:

    tree        trace
    /a/         0 cy rename /b/f /a/f
    /b/ on 1    14 crash 1 for 60000
    /b/f        100 ann rename /a /z
    /g          5000 bo rename /g /a/g
                50000 di rename /g /a/g

- Right: bo gets `ok`, and di `missing`, as they do if ann's line is left out. They need only server
  0, which is up. That server told ann `timed out` at 3106, before either began, so her rename is
  over and can never happen. NOTES.md lets a timed-out rename keep its place in a line, but only a
  create or a list in a queue.
- Seen: bo times out at 8006, and di at 53005. So the count of what an outage fails, which is what
  `--timeout` is for, is too high.

**2. Listing a large folder takes minutes, or gigabytes, even if no listing is printed.** The tree
has 100,000 files, `/spool/message-000000.eml` and so on, and there are no options.

- Right: about 0.2 s and 80 MB for either trace below. That's what they take, with the same summary,
  if the files are in another folder.
- Seen: 64 clients that each do `0 cN list /spool 500 times` take 129 s. 1,000 clients that each
  list it once at time 0 take 3 GB, and 200 take 0.6 GB.

**3. With a limit of 60 ms or less, renames fail for as long as their target's former owner is
down.** With `--timeout 50 --log`:

    tree        trace
    /x/ on 1    0 p list /x 100 times
    /y/ on 1    0 q list /y 100 times
    /s/ on 2    5000 crash 1 for 60000
    /s/f        7000 ann list /y 3 times
                8000 ann rename /s/f /y/f 1000 times

- Right: one of the first few renames is `ok`. Server 1 exported /y/ to server 0 at 232, so rule 9
  applies, and NOTES.md says that no operation needs the former owner. Without the crash, the first
  is `ok` in 33 ms. Ann's lists get through at the second try.
- Seen: all 1,000 time out, from 8055 to 63296. With `--timeout 60`, none succeeds until server 1 is
  back.

**4. A rename can time out more than 10 ms late, though its old name's server is in reach.** With
`--timeout 50 --log`:

    tree        trace
    /x/ on 1    0 p list /x 100 times
    /y/ on 1    0 q list /y 100 times
    /y/f        5000 crash 1 for 60000
                8000 ann rename /y/f /y/g

- Right: an answer by 8060, as README.md and NOTES.md promise. Server 0 has had /y/ since 232.
- Seen: `timed out` at 8093. Random traces with no faults at all were up to 47 ms late, with limits
  up to 120 ms.

### For the owner to decide
- **A rename waits out the outage of its old name's server, whatever the limit** (the open question
  in NOTES.md). With `/a/ on 1`, `0 crash 1 for 60000`, `10 ann rename /a/f /a/g` and `--timeout
  3000`, ann gives up at 70645, and her later operations wait behind it. Your ticket complains of
  just such a wait.
- **A list that has timed out blocks renames into its folder.** In bug 1, crash at 18 and make ann's
  line `100 ann list /a`. Bo and di time out, and without her line they don't. NOTES.md allows this,
  but it too raises the count.
- **A create that has timed out can still make its entry,** as README.md says. I saw it in a line.
- **A slow network stops renames across servers, though no server is down.** With `/a/ on 1`,
  `/a/b/ on 2` and `0 delay 500 for 3600000`, `rename /f /a/b/g` takes 69 minutes, and a create in
  /a/b takes 1.2 s. Rule 7 promises an answer only once the faults stop.
- **Long lines are slow to simulate.** 10,000 clients that each list their own folder 100 times, at
  `--cost 100 --timeout 3000`, take 65 s. In one folder they take 18 s.
