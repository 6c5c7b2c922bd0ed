# Notes

## Rules that must always hold
1. Every test of mine runs exactly once, even a new one with no timings.
2. Tests that I chained run on the same worker, in the order that I gave. With any options, no
   unrelated test runs among them. Neighbors in a chain run back to back, unless another chain gives
   the first a different next test or the second a different previous one.
3. Each test's predicted time is at least 1 ms. A shard's is its tests' times, plus each fixture that
   they need, counted once. The build's is the slowest shard's.
4. Each worker can work out the same plan for itself. No shard, order or predicted time changes if I
   shuffle my suite, or give the same reports in another order, from other paths or more than once.
5. I get one shard for each worker. No worker is idle while another has tests that could be parted
   without breaking a chain, and my build is no slower for that.
6. If I'm told that another worker would help, asking for one more gives me the time I was promised.
7. If I'm told that a test or some chained tests take the whole time, they do, and no count of workers
   is faster.
8. My suite is never refused unless it has a mistake.
9. Reports never add or drop a test. I get exactly the shards and advice that I'd get by typing their
   timings into my suite, and `--failed-first` changes only the order within a shard.
10. A link out of a folder of reports is never passed over.

## Other rules
### The suite
- Names are compared byte for byte.
- The median of an even count of times is halfway between the middle two, rounded up.
- A newer timing counts no more than an older one, so the caller decides which are recent.
- A fixture may cost 0 ms, and still counts toward a new test's guess.
- A test may list a fixture twice, which counts as once.
- A chain may have one test or none, and then has no effect.
- If the chains go in several circles, the refusal names one of them.

### The plan
- There may be up to 1,000,000 workers, so that a mistyped count is refused and can't fill the memory.
- A worker that would save no time takes about half the tests of the slowest shard that can be parted.
- If a bundle takes the whole time, the advice names its first test to run, and counts the others.

### Reports
- A case's time is rounded before it's compared with the limit of 2^53 - 1 ms.
- A sum is only refused if it would be a timing, so not for unmatched cases or for a test that failed
  in that report. A single time that's too long is refused on any case.
- Only a case's direct children say whether it was skipped or failed.
- An element or attribute with a prefix, such as `x:failure`, is ignored. So is a default namespace.
- A report's byte-order mark, declared encoding and DOCTYPE are passed over, so a report that uses an
  entity of its own is refused.
- Inside a folder of reports, links to its own folders aren't followed, and pipes and devices are passed
  over. A link named `.xml` that stays inside but is broken is a path that can't be read.
- A link leads out even if its target is missing, or is in another `--reports` place. One whose target is
  a full path stays inside if that starts with the folder's real path, or with a full path that was given
  for the folder. Of several links that lead out, the first is named.
- The line that counts the reports has plain numbers, with no commas.
