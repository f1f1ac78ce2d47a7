// The limit on the omissions that a report lists. Each page has 200ms.

import pagetasks { Script, script }

import ./host { asker, omissions_of }

// Each child retries a hedge over a silent service. In its spare time, every try fails at once.
fn retries(children: Int, spare: Duration) -> Script {
  silent = asker("silent")
  retry = script("retry", (s, input) => {
    is_missing = s.number(1)
    s.repeat_while(
      _ => is_missing,
      pass => {
        outcome = pass.attempt(
          body => body.first(race => {
            for _ in 0..2 { race.start(silent, input) }
          }, stagger: 30ms, spare: spare)
        )

        pass.assign(is_missing, pass.is_omitted(outcome))
      },
    )

    input
  })

  script("page", (s, _) => s.gather(g => {
    for _ in 0..children { g.start(retry, g.number(0)) }
  }))
}

test "by default, retries in an outage list no more than 100,000 omissions" {
  expect omissions_of(retries(1, 2ms), timeout: 200ms).size == 100_000
}
