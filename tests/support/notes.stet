// The lines that README.md has a program supply, for the tests and the scripts to share.

import futures
import serving
import tasks

pub data Notes {}
const note = serving.Note.new(:task)

pub Notes is futures.TaskNote {
  fn get(self, table: tasks.Notify) -> Int { note.derive(table.to_int()).get() }
  fn set(self, table: tasks.Notify, number: Int) { note.derive(table.to_int()).set(number) }
}
