// What happened during a test, in order. Make a locked port of it for the steps to add to.

pub data History<T: Copy + Owned + Equal> { events: List<T> = [] }

pub fn History.add(edit self, take event: T) { @events.push(event) }

pub fn History.all(self) -> List<T> { @events }

pub fn History.count(self, event: T) -> Int { @events.count(other => other == event) }
