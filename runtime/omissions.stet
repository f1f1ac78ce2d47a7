// Recording the results that a page is missing, for its report.

part of machine

// Lists the omission if the page has room for it, and otherwise counts it.
fn Scheduler.record_omission(edit self, id: TaskId, missing: Missing, reason: Reason) {
  page = @tasks[id].page
  if @pages.at(page).omissions.size >= @options.omissions_per_page {
    @pages.at(page).unlisted.get_or_insert(reason, 0) += 1
    return
  }

  omission = Omission { task: @path_of(id), missing, reason, at: @now() }
  @pages.at(page).omissions.push(omission)
}

// What the host is told is missing, if this child ends without a result.
fn Task.missing(self) -> Missing {
  if @has_had_turn { :task_result } else { :turn }
}

fn Scheduler.path_of(self, id: TaskId) -> TaskPath {
  script = @tasks[id].frame.code.name
  match @tasks[id].membership {
    some(member) => TaskPath {
      script,
      position: member.position,
      parent: @tasks[member.parent].path,
    }
    none => TaskPath { script, position: 0, parent: none }
  }
}
