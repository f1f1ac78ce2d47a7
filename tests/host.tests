// A host for tests, which logs what the machine tells it.
//
// The service "echo" answers with its argument after that many milliseconds, and "down" refuses
// after that many. "prices" is like "echo", but its answer is 2400, and that of "proxy" is an
// omission that says "timed out". Any other never answers.

import pagetasks { Machine, Omission, Options, Request, Script, Time, Value }

pub type Host {
  pub machine: Machine,
  pub log: List<Text> = [],
  pub omissions: List<Omission> = [],
  pub unlisted: List<Text> = [],  // Each is a count and a reason.
  pub open: List<(Request, Time?)> = [],
}

pub fn Host.new(options: Options = Options {}) -> Host { Host { machine: Machine.new(options) } }

// Runs one page to its end, and returns the host that saw it.
pub fn play(script: Script, timeout: Duration = 100ms, options: Options = Options {}) -> Host {
  var host = Host.new(options)
  host.machine.start(script, :nothing, timeout)
  host.run_until(timeout)
  expect host.machine.task_count() == 0
    and host.machine.next_wake() is none
    and host.open.is_empty()
  host
}

// Like those of `log`, each line begins with its time in milliseconds.
pub fn Host.omission_log(self) -> List<Text> {
  @omissions.map(omission => "{omission.at.ms()} {omission}")
}

pub fn Host.run_until(edit self, end: Time) {
  loop {
    @read_events()
    if @open.find_where(((_, due)) => due == @machine.now()) is some(position) {
      (request, _) = @open.remove(position)
      was_open = match request.service.value {
        "down" => @machine.refuse(request.id, "down")
        "prices" => @machine.answer(request.id, :number(2400))
        "proxy" => @machine.answer(request.id, Value.of_reason(:timed_out))
        else => @machine.answer(request.id, request.argument)
      }

      expect was_open
    } else if @machine.now() < end {
      var next = min(end, @machine.next_wake() else end)
      for (_, due) in @open { next = min(next, due else end) }
      @machine.advance_to(next)
    } else {
      return
    }
  }
}

fn Host.read_events(edit self) {
  now = @machine.now()
  while @machine.next_event() is some(event) {
    match event {
      :request(request) => {
        :number(delay_ms) = request.argument else panic("a test's argument is a delay")
        service = request.service.value
        @log.push("{now.ms()} ask {service} {delay_ms} by {request.deadline.ms()}")
        will_reply = service is "echo" | "down" | "prices" | "proxy"
        @open.push((request, if will_reply { now + delay_ms * 1ms } else { none }))
      }
      :cancel(id, reason) => {
        position =
          @open.find_where(entry => entry.0.id == id) else panic("only an open request is canceled")
        (request, _) = @open.remove(position)
        expect reason != :timed_out or now >= request.deadline
        @log.push("{now.ms()} cancel {request.service.value} {request.argument} ({reason})")
      }
      :finished(report) => {
        expect @open.all(entry => entry.0.page != report.page)
        @log.push("{report.finished_at.ms()} page {report.outcome}")
        @omissions.extend(report.omissions)
        @unlisted.extend(report.unlisted.map(entry => "{entry.count} {entry.reason}"))
      }
    }
  }
}
