// What a gather does when a timeout ends its body.

import pagetasks { Need, Script, script }

import ./host { fetch, omissions_of, play }

fn price() -> Script { fetch("price", "prices") }

test "a gather fails if it times out before it starts a required child" {
  page = script(
    "page",
    (s, input) => s.gather(g => {
      g.request("cart", g.number(0))
      g.start(price(), input, :required)
    }, 50ms),
  )

  expect play(page, 200ms)
    == ["0 ask cart 0 by 50", "50 cancel cart 0 (timed out)", "50 page failed (timed out)"]
  expect omissions_of(page).is_empty()
}

test "a gather carries on if it has only optional children left to start" {
  page = script(
    "page",
    (s, input) => s.gather(g => {
      g.start(price(), input, :required)
      g.request("cart", g.number(0))
      g.start(fetch("similar", "recommendations"), input)
    }, 50ms),
  )

  expect play(page, 200ms).last() == "50 page [2400]"
  expect omissions_of(page) == ["50 the rest of a group in page (timed out)"]
}

test "a gather fails if it times out in a loop that starts required children" {
  (need, ending) = each((Need.required, "failed (timed out)"), (Need.optional, "[2400, 2400]"))
  page = script(
    "page",
    (s, input) => s.gather(g => {
      g.repeat(g.number(3), (pass, _) => {
        pass.start(price(), input, need)
        pass.sleep(30ms)
      })
    }, 50ms),
  )

  expect play(page, 200ms) == ["0 ask prices 0 by 50", "30 ask prices 0 by 50", "50 page {ending}"]
}
