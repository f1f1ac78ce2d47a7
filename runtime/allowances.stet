// The limit on a page's unfinished tasks.

part of machine

// The tasks below a page's cleanups are counted apart, so that a full page can still clean up.
type Allowance = ordinary | cleanup

fn Page.unfinished(self, allowance: Allowance) -> edit Int {
  match allowance {
    :ordinary => @ordinary_tasks
    :cleanup => @cleanup_tasks
  }
}

fn Task.allowance_for_child(self) -> Allowance {
  if @open_cleanups > 0 { :cleanup } else { @allowance }
}

fn Scheduler.has_room_for_child(self, id: TaskId) -> Bool {
  parent = @tasks[id]
  @pages.at(parent.page).unfinished(parent.allowance_for_child()) < @options.tasks_per_page
}
