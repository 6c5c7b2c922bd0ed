# Notes

## Open questions about the spec
- **How do several timings become one prediction?** The spec doesn't say. The median is used, since
  it ignores one freak run and doesn't depend on the timings' order. So a newer timing counts no
  more than an older one, and the caller decides which are recent.
- **How long is a test with no timings?** It's taken to be as long as the median test that has some,
  and at least 1 ms. If none has any, each gets 1,000 ms.
- **May a test be in two chains?** It's allowed. Both orders are kept, on one shard, and chains that
  contradict each other are refused.
- **How much must another worker save to "help"?** Any saving counts, and its size is printed.
- **May a worker be idle while another has many tests?** It may, if that's no slower, which saves
  setting up fixtures again. But `--shard` then prints nothing, and a runner that's given no names
  may run every test. The alternative is to give each worker a test whenever there are enough.
- **Is a test that's timed at 0 ms free?** It's taken to be, so thousands of very quick tests can
  all go to one shard. The alternative is to count each as at least 1 ms, as a new test is.
- **May more workers get a slower plan?** Beyond 14 tests or chains they may, by a few percent. To
  rule that out, each run would have to plan for every smaller count of workers too.
- **How near the best must a large plan be?** The search takes seconds at most on a usual suite. With
  scattered mixes of many fixtures, a different search has found plans over 10% faster.
- **May a name have a line break that isn't ASCII,** such as U+0085 or U+2028? It may, and is printed
  as it is, so a reader that splits lines there sees two names. The alternative is to refuse the suite.

## Rules that must always hold
1. Every test of mine runs exactly once, even a new one with no timings.
2. Tests that I chained run on the same worker, in the order that I gave.
3. A shard's predicted time is its tests' times, plus each fixture that they need, counted once.
4. Shuffling my input never changes the plan, so each worker can work out the same one for itself.
5. I get one shard for each worker, and the build's time is the slowest shard's.
6. If I'm told that another worker would help, asking for one more gives me the time I was promised.
7. If I'm told that a test or some chained tests take the whole time, they do, and no count of workers
   is faster.
8. My suite is never refused unless it has a mistake.

## Other rules
- A name can't be empty or contain an ASCII control character. Names are compared byte for byte.
- The median of an even count of timings is halfway between the middle two, rounded up.
- All the tests' predicted times and the fixtures' may add up to 2^53 - 1 ms, so that any JSON
  reader keeps each number exact.
- There may be up to 1,000,000 workers, so that a mistyped count is refused and can't fill the memory.
- A fixture that a test lists twice is paid for once, and one that no test needs isn't paid for.
- If chained tests take the whole time, the advice names the first to run and counts the others, which
  may be from several chains that share a test.
- If the chains go in several circles, the refusal names one of them.
- A chain of one test, or of none, changes nothing.
- Shards are listed slowest first. Within one, tests go by name, except that chained tests run as a
  block, where the first of their names would be.
