// Pages, from the start of the root task to the report.

part of machine

type Page {
  root: TaskId,
  omissions: List<Omission> = [],
  unlisted: Map<Reason, Int> = Map(),  // How many came once `omissions` was full.
  ordinary_tasks: Int = 0,
  cleanup_tasks: Int = 0,
}

fn Scheduler.add_page(edit self, script: Script, take input: Value, timeout: Span) -> PageId {
  proved require @is_sound()
  claim @is_sound()
  claim @promises
    == old @promises + [Promise { page: Id.from_number(result.number), deadline: @now() + timeout }]

  page = @pages.add(Page { root: 0 })
  root = @add_task(script.code, input, page, :ordinary, @now() + timeout, none)
  @wake(root)
  @pages.at(page).root = root
  @promises = proof_only(@promises + [Promise { page, deadline: @now() + timeout }])
  prove @vacancies_are_sound()
  prove @scopes_are_sound()
  prove @deadlines_are_nested()
  prove @waits_are_sound()
  prove @children_are_sound()
  prove @chains_are_sound()
  prove @queue_is_sound()
  prove @pages_are_sound()
  prove @counts_are_sound()
  prove @promises_are_kept()
  prove @has_spread()
  prove @turns_are_sound()
  PageId { number: page.number() }
}

fn Scheduler.finish_root(edit self, id: TaskId, source: Slot) {
  proved require @is_sound() and @is_ready(id) and @group_of(id) is none
  claim @is_sound() and not @is_live(id)

  // Rule 7. A root's report has all of its page's omissions, lists no more than the limit, and
  // says whether and why it failed.
  claim @mailbox.history().last() is some(:finished(report))
    and report.page.number == (old @tasks)[id].page.number()
    and identical(report.omissions, (old self).omissions_of((old @tasks)[id].page))
    and report.omissions.size <= @options.omissions_per_page
    and (old self).has_counts_in((old @tasks)[id].page, report)
    and (if report.outcome is :failed(reason) { reason } else { none })
      == (old self).failure_of(id, source)

  value = @remove_task(id, source)
  prove @counts_are_sound()

  // The page has no other task, so its counts can go with it.
  prove every other in 0..@tasks.size {
    if @tasks[other].state is not :finished { @tasks[other].page != @tasks[id].page }
  } by {
    is_root_or_below_its_group(old self, u32(other))
  }

  @finish_page(@tasks[id].page, value)
}

fn Scheduler.finish_page(edit self, id: Id<Page>, take value: Value) {
  page = @pages.remove(id) else panic("a page finishes only once")
  outcome: Outcome = if value is :omitted(reason) {
    :failed(reason.value)
  } else {
    :succeeded(value)
  }

  @mailbox.report(Report {
    page: PageId { number: id.number() },
    outcome,
    omissions: take page.omissions,
    finished_at: @now(),
    unlisted: page.unlisted.map((reason, count) => ReasonCount { reason, count }),
  })
}
