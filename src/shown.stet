// What a screen showed of an application when somebody pressed a button. A mutation takes one as a
// `Seen`, and refuses the press if that has changed. None has the position in line, which changes
// harmlessly.
import ./records { Proposal }

// For revising, or sending an offer. Each move sets `since`, so that stands for the stage.
pub data ShownStage { key id: Text, since: Moment }

// For withdrawing or approving.
pub data ShownApplication { key id: Text, proposal: Proposal, since: Moment }

// For a return, which costs an application its priority, and so also rests on what the search said.
// Calls send the application under the name `filing`.
pub data ShownVerdict { filing: ShownApplication, is_clear: Bool }
