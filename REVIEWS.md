# Reviews
Each describes the program at its commit. The ticket "Keep chains back to back, notice links, and plan
grids well" has since settled gaps 1, 2, 4, 5, 7, 9 and 10, and the example in gap 8.

## 2027-01-07, at 5827c73
**No bug found.**

### What was tried
- 2,000 drawn suites with reports, overlapping chains, ties, odd names and extreme times, against a
  model in Python: timings, shuffling, `--failed-first` in all three outputs, bottlenecks, and the
  fastest plan for the small ones. All agreed.
- Reports that are copied, nested, empty, cut short at each byte, replaced or rewritten while being
  read, piped in, or reached through links. Odd times, encodings and file names, and logs that look like
  failures. Each was read rightly or refused with no plan. So were odd suites and command lines.
- Size: 1,000,000 tests (9 s), a 4.4 GB report (9 s, 8 GB of memory), 5,000 `--reports` options, chains
  of 100,000 tests, and 1,000,000 workers. The slowest was 100,000 tests, each with its own fixture and
  its own worker (62 s).
- 600 suites built from a plan of known time: 594 came within 5% of it, and the worst within 10%. In
  1,500 pairs of plans, the advice always matched, and one more worker was at most 0.7% slower.

### For the owner to decide
README.md or NOTES.md names each of these gaps, but they could hurt a user. The worst is first.

1. **`--failed-first` can interleave chains.** Take the chains `[admin.login, admin.purge]` and
   `[guest.login, guest.view]` on one worker, and a report in which both logins failed. The order is
   `admin.login`, `guest.login`, `admin.purge`, `guest.view`, so the purge may run as the guest and fail
   for that alone. Without the option, each chain runs back to back. Does SPEC.md's "stay together"
   forbid this? It's an open question in NOTES.md.
2. **A regular grid of fixtures can get a plan 76% slower than one made by hand.** Take fixtures `a0`
   to `a29` and `b0` to `b29` of 10,000 ms each. For each pair, 20 tests of 100 ms, named `tI_J_K`, need
   `aI` and `bJ`. On 25 workers the plan takes 338,700 ms, and a 6 by 6 block for each worker takes
   192,000 ms. A 20 by 20 grid on 16 workers takes 221,400 ms against 150,000. Of 500 other grids,
   mostly smaller, 490 came within 5%. When a longer search was turned down, the worst known was 13%, on
   scattered mixes. Is this loss acceptable too?
3. **README.md's `xargs` line parts chains more readily with `--failed-first`.** Take 3,000 names of 49
   bytes on one shard, with the last two chained, and the first of those failed. The runner starts
   twice. With the option each start gets one of the two, and without it the second gets both.
4. **A folder of links to builds' folders gives no reports.** With `recent/41 -> ../builds/41`,
   `--reports recent` exits with 0 and plans with no timings or failures. The only sign is `reports: 0`
   on standard error, and README.md doesn't mention links. If just some workers are set up that way,
   tests are lost: of three tests on two workers, one never ran.
5. **A link to a report outside the folder exits with 2,** as NOTES.md says, and so does one that leaves
   and comes back, such as `d/up.xml -> ../d/sub/r.xml`. The message tells the user to edit package.stet.
6. **One bad file among the reports stops every worker,** with exit code 1, until it's removed: an empty
   report, a `coverage.xml`, or a color code's ESC in a failure's log. The tickets ask for this.
7. **A failed test may wait for a slow one that passed.** With the chain `[A.a, A.b]`, where `A.a` takes
   10 minutes, and one failure each for `A.b` and `A.c`, the order is `A.a`, `A.b`, `A.c`. `A.c` could
   have run at once.

### What the claims leave out
- Nothing claims that the failures which `History.new` counts are the ones that `load` hands on, or that
  the timings which `timings_in` sums reach `History.timings`. Dropping either would leave every claim
  true. Tests cover both, and both worked here.
- The claims permit any sound plan, however slow, and any text in the default output.

## 2027-01-07, second review, at dea1650
**No bug found.** This looked where the review above didn't, and its seven gaps still stand.

### What was tried
- 324 runs with a system call made to fail, including denied access to a report or a folder. Each gave
  the right plan, or exited with 2 or 3. The exception is a report or folder that's said to have vanished
  during the walk, which is left out as if it had never been there.
- Non-blocking pipes, sockets, closed streams, a named pipe with a late writer, a report that arrives
  after 70 s, a linked folder, repeated options, exponents beyond 64 bits, and a real report from Node.
- Size: 200,000 report files (3 s), 20,000 `--reports` options, 100,000 chains that share a test, and a
  million nested elements or attributes (each under 1 s). The slowest was 100,000 tests that need 50
  fixtures each, on 200 workers (35 s).
- The release build on one core gave the same output as `stet build`'s, on 100 suites.
- Plans: a separate search improved none of 1,200 by more than 1%. About 1,100 more were compared with
  plans made package by package (gap 9), and about 3,300 with the plan for one more worker (gap 8).

### For the owner to decide
The worst is first. README.md allows the first two in kind, but gives no size for them.

8. **One more worker can be 15% slower, where README.md says "a little".** Take fixtures `a0` to `a3`
   and `b0` to `b29` of 10,000 ms each, as for 4 browsers and 30 modules. For each pair, 20 tests of
   100 ms, named `tI_J_K`, need `aI` and `bJ`. On 20, 21, 22, 23 and 24 workers the plan takes 62,000,
   71,500, 62,000, 69,900 and 62,000 ms. So on 21 the advice is to add a worker, though dropping one
   saves as much. It's rare: about 10 of the 3,300 lost more than 5%. But "slightly slower" was accepted
   when the loss was put at a few percent. Is this still slight?
9. **Nearly free fixtures can scatter packages.** Take 8 packages of 1,000 tests of 100 ms. Test `tP_J`
   needs its package's fixture `pP` (8,000 ms), a data file `hJ` (1 ms), and those of `g0` to `g3`
   (10,000 ms each) whose bit is set in J. On 8 workers the plan takes 180,208 ms, where a package for
   each worker takes 149,000. With the files at 0 ms, that plan is found. With 32 packages and workers,
   and files of 10 ms, it's 238,500 ms against 158,000, or 51% slower. Is this a "scattered mix" that
   needs no better search?
10. **Chains that share a test are interleaved even without `--failed-first`.** The chains
    `[seed, login_admin, purge]` and `[seed, login_guest, view]` run as `seed`, `login_admin`,
    `login_guest`, `purge`, `view`, so the purge may run as the guest. Only `seed` has to be parted from
    one of its chains. So moving chained tests as one block wouldn't settle gap 1 for such suites.
11. **README.md's `xargs` line hands a name that starts with a dash to the runner as an option.** With
    tests `a` and `--help`, and `ls` as the runner, it prints its usage and runs nothing.
12. **Some runners' own marks are ignored,** as the ticket asks. A case with `status="notrun" time="0"`
    and no `skipped` child is timed at 1 ms and is no longer new. One with only a `flakyFailure` child
    isn't moved by `--failed-first`.

### What the claims leave out
- No claim says that a chain's tests run back to back, with or without `--failed-first`.
