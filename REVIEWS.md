# Reviews

## 2027-01-08, at e3aa34e
Two bugs, both narrow. Nothing that I tried broke a rule in SPEC.md.

I added the package to a separate program, and tried README.md's first example, the cases below, and a tree 300,000 tasks deep, both timed out and canceled. I also ran 30,000 random pages with every kind of block, endless loops, spans of zero, 1us and forever, tiny slices and limits, refusals, late answers and repeated cancels. None panicked, was late, left work running or canceled a request twice. Each did the same alone as beside two others on a shifted clock. With a fresh slice, a `gather` with `spare` and `at_least` always matched one with the timeout that they work out to.

### Bugs
**1. A group that opens in its spare time can fail a page that a timeout of zero would render.** The page has 200ms, the cart takes 182ms, and the render 10ms. `extra` makes one request.

```stet
row = script("row", (s, input) => {
  s.repeat(s.number(50), (_, _) => {})
  input
})
page = script("page", (s, input) => {
  s.request("cart", input)
  s.all(g => g.repeat(g.number(200), (pass, i) => pass.start(row, i)))
  extras = s.all(g => g.repeat(g.number(3), (pass, i) => pass.start(extra, i, :optional)), spare: 20ms)
  s.request("render", input)
  extras
})
```

- Right: `[<timed out>, <timed out>, <timed out>]` at 192ms. The ticket and README.md say that such a group behaves as with a timeout of zero, and rule 13 says that it takes no time. With `timeout: 0s` in place of `spare`, the page gives that list at 192.1ms. With 47 passes in `row`, it gives it at 192ms.
- Seen: `failed (timed out)` at 182ms, with no render request. With a `gather` for the extras, it gives `[<timed out>]`, which has one place for three extras.
- NOTES.md says that a loop in such a body "times out after one pass". But the ticket makes no such exception, and the owner wasn't asked.

**2. A loop that pushes onto a list takes quadratic time if a group gives that list as its result.** `idle` gives its input.

```stet
items = s.list([])
s.repeat(s.number(100_000), (pass, i) => {
  pass.first(g => {
    g.push(items, i)
    g.start(idle, items)
  })
})
```

- Right: well under a second, since NOTES.md says that a block's result "is emptied when the block begins again". It takes 12ms with an `attempt` that gives the list, and 30ms if `idle` is given `i`.
- Seen: 20 s of real time, for 2ms on the machine's clock. 20,000 items take 0.5 s, and 40,000 take 2.5 s. The answer is right.

### For the owner to decide
Each of these follows from README.md or NOTES.md, but could hurt a user. Pages have 200ms.

1. **A retry loop around a group with `spare` fills memory.** A child repeats an `attempt` until it has a result. In it is a `first` over two slow services, with a `stagger` of 30ms and a `spare` of 20ms. That child makes two requests, and adds 1.3 million omissions. Ten such children took 3.3 s and 920 MB, so 200 would need some 18 GB. Without `spare`, each adds 6,670. Should repeated omissions be merged or limited?
2. **`at_least` can cost the page its render.** With README.md's settings (20ms and 5ms), a 186ms cart, a slow extra and a 10ms render, the page fails at 200ms. With `spare` alone, it renders at 196ms.
3. **A cleanup in a late group can't release anything, though the page has time.** At 182ms, a `gather` with a `spare` of 20ms has a `with_cleanup` of 10ms in its body. The cleanup's request is never made, and that's reported. If the `with_cleanup` is in a child, it never begins. So a hold that was taken before the group needs its cleanup outside the group.
4. **`at_once` lets a runaway tree past the limit on tasks.** Take 26 levels of scripts, each of which starts the next twice. That fails in 9ms with "too many tasks". With `at_once: 1`, it holds the machine for 36 s with the clock standing still, and each further level doubles the work.
5. **A long line fails a whole `gather`.** With 10,000 optional children and `at_once: 8`, the page fails with "too many tasks" before it asks for any.
6. **A required child's timeout is forgiven if its `all` is in a `gather`'s body.** The page succeeds with `[]`, and only the omissions show it.
7. **Two mix-ups give no warning.** One machine accepted an answer to another's request id. A register from another script of the same name gave 999, where it had been made as 1.

### What's called proved
I planted two slips in a copy, and all 233 claims were still proved. One moved an open group's deadline out to its task's, so that it used its spare time. The other counted a stagger from the group's deadline, and not from the turn. The tests caught each. README.md now lists both as only tested.

## 2027-01-08, at 18b21c6
One new bug, which gives the host a wrong reason. The code hasn't changed, so the two above are still open.

I looked where the last review didn't: at the reasons that the host is given, loops, cleanups in children, and hosts that run for long or follow a real clock. Apart from the bug, these found nothing:
- 100,000 random pages with loops, branches and lists. Each gave the same events and result with its loops written out, and with every span about 10^12 times as long. Each cleanup ran exactly once, in children too.
- Ten million pages on one machine, in 13 MB, and one script on four machines through `cores.map`.
- Ids as a Map's keys, canceling a page that had long finished, dropping a list nested millions deep, and a release of README.md's first example.
- Pages with neither `spare` nor `at_least` take as many processor instructions as before that ticket, to within 0.1%.

### Bug
**Healthy children are reported as timed out, long before their deadline, when a shorter timeout fails their group's body.** The page has 200ms. `stock` makes a request that would be answered in 30ms, and `silent` makes one that's never answered.

```stet
page = script("page", (s, input) => s.all(g => {
  g.start(stock, input)
  g.first(race => race.start(silent, input), timeout: 10ms)
}))
```

- Right: the page fails as timed out at 10ms, and `stock` is "canceled: the group's body failed", as it is when the inner group fails by a refusal. Its deadline is 200ms, and README.md says that nothing times out before its deadline. SPEC.md promises the host the reason for each omission.
- Seen: at 10ms, the request whose deadline is 200ms is canceled as "timed out", and the report has "page/stock[0] (timed out)", just as it has for `silent`. A host that counts timeouts would blame a healthy service. The page's own outcome is right.
- A `gather` does the same if it has a required `start` still to come. With `at_once: 1`, a waiting child gives "a turn for … (timed out)" at 10ms, which reads as a long queue. Of the random pages, 287 canceled a request as timed out before its deadline.

### For the owner to decide
README.md and NOTES.md allow each of these, but each could hurt a user. Pages have 200ms.

1. **On a real clock, one endless loop fails the other pages.** The host advances to the present before each call, as README.md says, and has 50 healthy pages, 10ms apart, that each make one 10ms request. Beside one page that loops over three additions, 47 of them timed out, and one `advance_to` took 0.8 s. Without it, or if its loop is empty, none did. README.md's warning speaks of 10,000 busy children, but one task is enough. One that sleeps 1us after every 9,000 passes held the machine for 26 s.
2. **Whether a runaway extra fails the page depends on the order of two lines.** An `all` starts an optional child that fills the page, and a required `price` that opens a `first`. With `price` first, the page gives its price. With the extra first, it fails at 0s with "too many tasks". README.md warns of this, but SPEC.md means an extra's failure to be harmless.
3. **A cancellation during a cleanup hides how the work ended.** In a `first`, a child's work succeeds at 10ms, so its cleanup commits it, which takes 4ms. A sibling wins at 12ms. The report only says that the child was canceled, though its work was committed. If the child is required and is refused at 10ms, the page succeeds, and the refusal is nowhere in the report.
4. **An optional child can fail the page by keeping its turn.** An `all` with `at_once: 1` starts a silent optional child, and then a required one that needs 2ms. The required one never asks, and the page fails at 200ms.
5. **A child whose time is no more than its cleanup's budget runs only the cleanup.** With a budget of 10ms and a timeout of 10ms, its 2ms request is never made, and the cleanup's is. The same happens in a late group with README.md's `at_least` of 5ms.
6. **A quick cleanup turns a timeout into a failure that a `gather` doesn't forgive.** A `gather` of 50ms has an extra's result, and its body opens a `first` over one slow child. The page gives that result at 50ms. If the slow child has a cleanup that takes 4ms of its 10ms, the page fails at 44ms with "no alternative succeeded".
