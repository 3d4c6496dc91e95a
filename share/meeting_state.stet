// Where a meeting stands, for the server and the page alike.

// `forced` means that they accepted it although their work didn't fit. `asked_again` is a request
// like `waiting`, but one that their calendar will never accept for them.
pub type Answer = waiting | accepted | forced | declined | asked_again

// They're out of the meeting, wherever it moves, until they accept it themselves.
pub fn Answer.is_out(self) -> Bool { self is :declined | :asked_again }

pub fn Answer.is_pending(self) -> Bool { self is :waiting | :asked_again }

pub type Stage = ahead | begun | over | canceled

// A request is a meeting that waits for a person's answer. It lapses when the meeting begins.
pub fn is_request(answer: Answer, stage: Stage) -> Bool { answer.is_pending() and stage is :ahead }
