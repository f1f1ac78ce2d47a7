// Scripts, and pieces of scripts, that many tests use. host.tests describes the services.

import pagetasks { Builder, Register, Script, Span, script }

pub type Kind = all | first | gather

// `Kind.all` is the first case here, and not the list of them.
pub const kinds: List<Kind> = [:all, :first, :gather]

pub fn open_group(
  edit s: Builder,
  kind: Kind,
  body: fn(edit Builder),
  timeout: Span? = none,
  at_once: Int? = none,
  stagger: Span? = none,
  spare: Span? = none,
  at_least: Span? = none,
) -> ignorable Register {
  match kind {
    :all => s.all(body, timeout, at_once, stagger, spare, at_least)
    :first => s.first(body, timeout, at_once, stagger, spare, at_least)
    :gather => s.gather(body, timeout, at_once, stagger, spare, at_least)
  }
}

// Runs a loop whose passes do nothing.
pub fn spin(edit s: Builder, passes: Int) {
  s.repeat(s.number(passes), (_, _) => {})
}

pub fn spin_forever(edit s: Builder) {
  s.repeat_while(top => top.number(1), _ => {})
}

// A script that spins, and then gives its input.
pub fn count_to(passes: Int) -> Script {
  script("count", (s, input) => {
    spin(edit s, passes)
    input
  }) catch e {
    panic("{e}")
  }
}

// A script that ignores its input, and passes `delay_ms` to a service.
pub fn ask_with_delay(name: Str, service: Str, delay_ms: Int = 0) -> Script {
  script(name, (s, _) => s.request(service, s.number(delay_ms))) catch e { panic("{e}") }
}

// A script that passes its input to a service, and has that service's name.
pub fn ask_with_input(service: Str) -> Script {
  script(service, (s, input) => s.request(service, input)) catch e { panic("{e}") }
}

// A script that asks a service, and then takes `release_ms` to clean up, with a budget of 10ms.
pub fn holder(service: Str = "silent", delay_ms: Int = 0, release_ms: Int = 4) -> Script {
  script(
    "holder",
    (s, _) => s.with_cleanup(
      10ms,
      body => body.request(service, body.number(delay_ms)),
      (cleanup, _) => { cleanup.request("echo", cleanup.number(release_ms)) },
    ),
  )
}
