// A product page, served on a good day, a slow day and a day when prices are down.

import pagetasks { Machine, Report, Request, Script, Time, Value, script }

fn fetch(service: Str) -> Script { script(service, (s, product) => s.request(service, product)) }

fn product_page() -> Script {
  (primary, replica) = (fetch("prices"), fetch("prices-replica"))
  (recommendations, reviews) = (fetch("recommendations"), fetch("reviews"))

  // The replica is only asked if the primary fails, or has no price after 30ms.
  price = script(
    "price",
    (s, product) => s.first(race => {
      race.start(primary, product)
      race.start(replica, product)
    }, stagger: 30ms),
  )

  // The warehouse's session is closed however the count ends.
  stock = script(
    "stock",
    (s, product) => s.with_cleanup(
      10ms,
      body => body.request("stock", product),
      (cleanup, _) => { cleanup.request("close-session", product) },
    ),
  )

  extras = script("extras", (s, product) => s.gather(group => {
    group.start(recommendations, product)
    group.start(reviews, product)
  }))

  script("page", (s, product) => s.all(group => {
    group.start(price, product)
    group.start(stock, product)
    group.start(extras, product, need: :optional, timeout: 80ms)
  }))
}

// How a pretend service behaves. One that isn't listed never answers.
data Service { name: Text, latency: Duration, answer: Text? }
data Reply { request: Request, due: Time, answer: Text? }

// The host's loop: act on each event, and then move the clock to the next thing that's due.
fn serve(page: Script, services: [Service]) -> Report {
  var machine = Machine.new(), replies = List<Reply>()
  machine.start(page, Value.of_text("teapot"), 200ms)
  loop {
    while machine.next_event() is some(event) {
      match event {
        :request(request) => {
          Console.print("  {machine.now()}: ask {request.service.value}")
          replies.push(plan_reply(request, machine.now(), services))
        }
        :cancel(id, reason) => {
          position = replies.find_where(reply => reply.request.id == id)
            else panic("only an open request is canceled")
          Console.print(
            "  {machine.now()}: drop {replies.remove(position).request.service.value} ({reason})"
          )
        }
        :finished(report) => return report
      }
    }

    wake = machine.next_wake() else panic("an unfinished page has a deadline")
    if replies.find_min_by(reply => reply.due) is some(soonest) and replies[soonest].due < wake {
      reply = replies.remove(soonest)
      machine.advance_to(reply.due)
      match reply.answer {
        some(text) => machine.answer(reply.request.id, Value.of_text(text))
        none => machine.refuse(reply.request.id, "service unavailable")
      }
    } else {
      machine.advance_to(wake)
    }
  }
}

fn plan_reply(request: Request, now: Time, services: [Service]) -> Reply {
  match services.first_where(service => service.name == request.service.value) {
    some(service) => Reply { request, due: now + service.latency, answer: service.answer }
    none => Reply { request, due: request.deadline, answer: none }
  }
}

fn service(name: Str, latency: Duration, answer: Str?) -> Service {
  Service { name, latency, answer }
}

fn show_day(title: Str, page: Script, services: [Service]) {
  Console.print(title)
  report = serve(page, services)
  Console.print("  {report.finished_at}: {report.outcome}")
  for omission in report.omissions { Console.print("    omitted {omission}") }
}

fn main() {
  page = product_page()
  steady: List<Service> = [
    service("stock", 40ms, "7 left"),
    service("close-session", 3ms, "closed"),
    service("reviews", 60ms, "4.5 stars"),
  ]
  show_day(
    "A good day",
    page,
    steady + [service("prices", 12ms, "$24"), service("recommendations", 35ms, "cups")],
  )
  show_day("A slow day", page, steady + [service("prices-replica", 15ms, "$24")])
  show_day(
    "Prices are down",
    page,
    steady + [service("prices", 2ms, none), service("prices-replica", 2ms, none)],
  )
}
