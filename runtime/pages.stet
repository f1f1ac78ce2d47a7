// Pages, from the start of the root task to the report.

part of machine

type Page {
  root: TaskId,
  omissions: List<Omission> = [],
  unlisted: Map<Reason, Int> = Map(),  // How many came once `omissions` was full.
  ordinary_tasks: Int = 0,
  cleanup_tasks: Int = 0,
}

fn Scheduler.add_page(edit self, script: Script, take input: Value, timeout: Span) -> PageId {
  proved require @is_sound()
  claim @is_sound()
  claim @promises
    == old @promises + [Promise { page: Id.from_number(result.number), deadline: @now() + timeout }]

  page = @pages.add(Page { root: 0 })
  root = @add_task(script.code, input, page, :ordinary, @now() + timeout, none)
  @wake(root)
  @pages.at(page).root = root
  @promises = proof_only(@promises + [Promise { page, deadline: @now() + timeout }])
  PageId { number: page.number() }
}

fn Scheduler.finish_page(edit self, id: Id<Page>, take value: Value) {
  page = @pages.remove(id) else panic("a page finishes only once")
  outcome: Outcome = if value is :omitted(reason) {
    :failed(reason.value)
  } else {
    :succeeded(value)
  }

  @mailbox.report(Report {
    page: PageId { number: id.number() },
    outcome,
    omissions: take page.omissions,
    finished_at: @now(),
    unlisted: page.unlisted.map((reason, count) => ReasonCount { reason, count }),
  })
}
