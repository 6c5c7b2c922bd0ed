# Notes

## Open questions about the spec
None.

## Rules that must always hold
1. Every test of mine runs exactly once, even a new one with no timings.
2. Tests that I chained run on the same worker, in the order that I gave. With any options, no
   unrelated test runs among them. Neighbors in a chain run back to back, unless another chain gives
   the first a different next test or the second a different previous one.
3. A shard's predicted time is its tests' times, plus each fixture that they need, counted once.
4. Shuffling my input never changes the plan, so each worker can work out the same one for itself.
5. I get one shard for each worker, and the build's time is the slowest shard's.
6. If I'm told that another worker would help, asking for one more gives me the time I was promised.
7. If I'm told that a test or some chained tests take the whole time, they do, and no count of workers
   is faster.
8. My suite is never refused unless it has a mistake.
9. Each test's predicted time is at least 1 ms, and is the same however I shuffle my input.
   - A timed test takes the median of its timings, or 1 ms if that's 0.
   - A new test is guessed from its fixtures. Each has the median predicted time of the timed tests
     that need it, each test counted once, and the guess is the largest of those medians.
   - A fixture that no timed test needs is passed over. If none is left, the guess is the median
     predicted time of all timed tests, or 1,000 ms if no test is timed.
10. No worker is idle while another has tests that could be parted without breaking a chain, and my
    build is no slower for that.
11. Reports only supply timings and, with `--failed-first`, the order within a shard. That order aside,
    I get exactly the plan and advice that I'd get by typing those timings into my suite, so a report
    never adds or drops a test.
12. Giving the same reports in another order, from other paths or more than once never changes the plan
    or the order of my tests.
13. `--failed-first` only changes the order within a shard. Each shard keeps its number, tests, fixtures
    and predicted time, and the advice is the same.
14. A link out of a folder of reports is never passed over.

## Other rules
- A name can't be empty, or contain an ASCII control character or one of the line breaks U+0085,
  U+2028 and U+2029. Names are compared byte for byte.
- The median of an even count of times is halfway between the middle two, rounded up.
- A newer timing counts no more than an older one, so the caller decides which are recent.
- A fixture may cost 0 ms, and still counts toward a new test's guess.
- Another worker helps if it saves any time at all.
- All the tests' predicted times and the fixtures' may add up to 2^53 - 1 ms, so that any JSON
  reader keeps each number exact.
- There may be up to 1,000,000 workers, so that a mistyped count is refused and can't fill the memory.
- A fixture that a test lists twice is paid for once, and one that no test needs isn't paid for.
- If chained tests take the whole time, the advice names the first to run, and counts the others, which
  may be from several chains that share a test.
- If the chains go in several circles, the refusal names one of them.
- A chain of one test, or of none, changes nothing.
- A worker that would save no time takes about half the tests of the slowest shard that can be parted.
- Shards are listed slowest first, so idle ones come last. Within one, tests go by name, except that
  chained tests run as a block, where the first of their names would be. That's the usual order,
  which `--failed-first` starts from.
- A case's time is rounded before it's added up, or compared with the limit of 2^53 - 1 ms.
- A sum is only refused if it would be a timing, so not for unmatched cases or for a test that failed
  in that report. A single time that's too long is refused on any case.
- A case that's both skipped and failed counts as failed. Only its direct children say which it is.
- An element or attribute with a prefix, such as `x:failure`, is ignored. A default namespace changes
  nothing.
- A report's byte-order mark, declared encoding and DOCTYPE are passed over, so a report that uses an
  entity of its own is refused. What a DOCTYPE declares isn't checked or used.
- Inside a folder of reports, links to its own folders aren't followed, and pipes and devices are passed
  over. A link named `.xml` that stays inside but is broken is a path that can't be read.
- A link leads out even if its target is missing, or is in another `--reports` place. One whose target is
  a full path stays inside if that starts with the folder's real path, or with a full path that was given
  for the folder. Of several links that lead out, the first is named.
- The line that counts the reports has plain numbers, with no commas.
